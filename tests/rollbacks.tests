// Checks that an earlier release either knows all that a save holds, or can tell by its version
// that it doesn't. A release refuses a field or a case that it doesn't know as a forgery.

import bytes
import knobs { Goal, Options, Setting, Side, Tuner }
import random
import ./helpers { contents_of, report_trial }

fn version_of(save: Str) -> Int {
  save.split(':').list()[1].to_int() else panic("it has a version")
}

// The fields and cases that each version's first release knew. Never change a version's list: if a
// save gains or loses a name, or changes its meaning, raise the version and add a list.
fn names_in_version(version: Int) -> List<Text> {
  first = """
    search settings name range real whole start scale linear log nudge
    goal minimize maximize options pairs_per_move step_size tolerance point positions move
    spread nudge_gaps repeat_gaps evidence tallies pairs squares rise slope peak_log_evidence
    stall held undone pulls rounds age ledger slots plan repeat confirm first second crash next_id
    """

  names = match version {
    1 => first
    2 => first + " multiple_of halvings"
    else => panic("version {version} has no list")
  }

  names.words().map(name => "{name}")
}

fn add_names(edit names: Set<u16>, tree: bytes.Tree) {
  match tree {
    :list(items) => for item in items { add_names(edit names, item) }
    :record(fields) => for (name, value) in fields {
      _ = names.add(name)
      add_names(edit names, value)
    }
    :case(name, values) => {
      _ = names.add(name)
      for value in values { add_names(edit names, value) }
    }
    else => {}
  }
}

test "the saves of a run hold just the fields and cases that their version has always had" (
  seed: u32,
) {
  settings = [Setting.real("x", 0.01, 1.0, 0.5, :log), Setting.whole("n", 0, 64, 8, multiple_of: 4)]
  var found = Set<u16>(), rng = random.new(seed), version = 0
  for goal in Goal.all {
    var tuner = Tuner.new(settings, goal, Options { pairs_per_move: 2 })
    for _ in 0..40 {
      pair = tuner.next_pair(settings.map(_ => rng.chance(0.5))) else panic("no score is owed")
      for side in Side.all {
        save = tuner.save()
        version = version_of(save)
        add_names(edit found, bytes.Tree.read(contents_of(save)) else panic("it's in the format"))
        _ = report_trial(
          edit tuner,
          pair.id,
          side,
          if rng.chance(0.3) { none } else { rng.normal() },
        )
      }
    }
  }

  expect found == Set.of(names_in_version(version).map(name => bytes.number_of_name(name)))
}
