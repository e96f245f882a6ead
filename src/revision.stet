// Gives a run a new list of declarations, which are matched to its settings by name.

import ./options { Options }
import ./search { Search }
import ./setting { Setting, Value }
import ./values { Values }

pub type ReviseError =
  | duplicate_name(Text)
  // The setting was real and is now whole, or the reverse.
  | changed_kind(Text)
  // A move awaits its confirmation, or the round has a pair that wasn't abandoned.
  | not_between_rounds
  // The setting's value is within its new bounds, but isn't a multiple of its new multiple_of.
  | not_a_multiple(Text)

ReviseError is Shown {
  fn text(self) -> Text {
    match self {
      :duplicate_name(name) => "the setting {name} is declared twice"
      :changed_kind(name) => "the setting {name} can't change between real and whole"
      :not_between_rounds => "a run can only be revised between rounds"
      :not_a_multiple(name) =>
        "the setting {name} has a value that isn't a multiple of its new multiple_of"
    }
  }
}

// Returns where each declared name is among the earlier settings, or none for a new one.
pub fn find_sources(earlier: [Setting], declared: [Setting]) -> List<Int?> fails ReviseError {
  proved require setting.have_distinct_names(earlier)
  claim succeeds == (setting.have_distinct_names(declared) and keep_kinds(earlier, declared))
  claim if succeeds { are_sources(result, earlier, declared) }

  if setting.repeated_name(declared) is some(name) { fail :duplicate_name(name) }

  var places = Map<Text, Int>()
  for at, before in earlier {
    invariant every name, place in places { 0 <= place < at and earlier[place].name == name }
    invariant every i in 0..at { places.has(earlier[i].name) }

    places[before.name] = at
  }

  var sources = List<Int?>()
  for done, after in declared {
    // The declarations so far each have their source.
    invariant are_sources(sources, earlier, declared[..done])

    source: Int? = places.get(after.name)
    if source is some(at) and not have_same_kind(earlier[at], after) {
      fail :changed_kind(after.name)
    }

    sources.push(source)
  }

  sources
}

// Whether two lists declare the same settings in the same order, apart from their starts.
pub fn differ_only_in_starts(earlier: [Setting], declared: [Setting]) -> Bool {
  claim result == match_but_for_starts(earlier, declared)

  earlier.size == declared.size and every i, before in earlier {
    before.name == declared[i].name
      and have_same_range(before, declared[i])
      and before.nudge == declared[i].nudge
  }
}

// Goes on with new declarations. `sources` says where each one's name is among the old settings.
pub fn apply(edit run: Search, declared: [Setting], sources: [Int?], options: Options)
    fails ReviseError {
  proved require run.move is none, are_sources(sources, run.settings, declared)
  proved require setting.have_distinct_names(run.settings)
  claim succeeds == keep_multiples((old run).current(), declared)
  claim if fails { identical(run, old run) }
  claim if succeeds {
    match_but_for_starts(run.settings, declared) and identical(run.options, options)
  }

  claim if succeeds { has_values_from(run, old run, declared) }
  claim if succeeds { has_evidence_from(run, old run) }
  claim run.has_progress_of(old run)
  claim if succeeds {
    run.move is none and not run.stall.holds_any() and run.stall.undone == 0
  }

  claim every pairs: Size {
    if (old run.evidence).has_at_most(pairs) { run.evidence.has_at_most(pairs) }
  }

  values = run.confirmed()
  for i, after in declared {
    if sources[i] is some(at) and clashes(after, values.entries[at].value) {
      fail :not_a_multiple(after.name)
    }
  }

  settings = List.filled_by(declared.size, i => {
    at = sources[i] else return declared[i]
    revised(run.settings[at], declared[i], values.entries[at].value)
  })

  // A position or a slope only means the same on the same range.
  kept: List<Int?> = List.filled_by(declared.size, i => {
    if sources[i] is some(at) and have_same_range(run.settings[at], declared[i]) {
      at
    } else {
      none
    }
  })

  run.redeclare(settings, kept, options)
}

// Returns what a setting with this value becomes when it's declared again. Positions are measured
// from the start, so it keeps its old start if it keeps its range, and otherwise starts from the
// value. Either way no arithmetic touches the value.
fn revised(before: Setting, declared: Setting, value: Value) -> Setting {
  proved require have_same_kind(before, declared),
    before.allows(value),
    not clashes(declared, value)
  claim never panics
  claim if not have_same_range(before, declared) { brings_in(declared, value, result.start) }

  if have_same_range(before, declared) {
    before.with_nudge_of(declared)
  } else {
    declared.started_near(value)
  }
}

fn have_same_kind(a: Setting, b: Setting) -> Bool {
  (a.range is :whole(_, _)) == (b.range is :whole(_, _))
}

// Whether the bounds and the scale are the same. A new multiple_of counts as a new scale.
fn have_same_range(a: Setting, b: Setting) -> Bool {
  a.range == b.range and a.scale == b.scale and a.multiple_of == b.multiple_of
}

// Whether a revision to this declaration would have to keep a value that isn't a multiple.
fn clashes(declared: Setting, value: Value) -> Bool {
  claim result == (declared.surrounds(value) and not declared.allows(value))

  (:whole(low, high), :whole(number)) = (declared.range, value) else return false
  low <= number <= high and number % declared.multiple_of != 0
}

// The rest of this file is what the claims say of a revision.

// Whether no name is real in one list and whole in the other.
pub spec fn keep_kinds(earlier: [Setting], declared: [Setting]) -> Bool {
  every before in earlier {
    every after in declared {
      if before.name == after.name {
        (before.range is :real(_, _)) == (after.range is :real(_, _))
      }
    }
  }
}

// Whether every value that's within its new bounds is a multiple of its new multiple_of.
pub spec fn keep_multiples(values: Values, declared: [Setting]) -> Bool {
  every before in values.entries {
    every after in declared {
      if before.name == after.name and after.surrounds(before.value) { after.allows(before.value) }
    }
  }
}

// Whether each source is the earlier setting of that name and kind, or none if the name is new.
spec fn are_sources(sources: [Int?], earlier: [Setting], declared: [Setting]) -> Bool {
  sources.size == declared.size and every i, source in sources {
    if source is some(at) {
      0 <= at < earlier.size
        and earlier[at].name == declared[i].name
        and have_same_kind(earlier[at], declared[i])
    } else {
      every before in earlier { before.name != declared[i].name }
    }
  }
}

pub spec fn match_but_for_starts(settings: [Setting], others: [Setting]) -> Bool {
  settings.size == others.size and every i, a in settings {
    b = others[i]
    goes_on_as(a, b) and a.nudge == b.nudge
  }
}

spec fn goes_on_as(before: Setting, after: Setting) -> Bool {
  before.name == after.name
    and before.range == after.range
    and before.scale == after.scale
    and before.multiple_of == after.multiple_of
}

// Whether `after` is the value itself if it's within the bounds, and otherwise the end on the side
// that it passed.
spec fn brings_in(declared: Setting, value: Value, after: Value) -> Bool {
  if declared.surrounds(value) { return identical(after, value) }

  unit = declared.multiple_of
  match (declared.range, value, after) {
    (:real(low, high), :real(from), :real(to)) => to == if from < low { low } else { high }
    (:whole(low, high), :whole(from), :whole(to)) => declared.allows(after)
      and if from < low { to - unit < low } else { to + unit > high }
    else => false
  }
}

// Whether each old name has kept its value as far as its bounds allow, and each new one is at its
// start.
pub spec fn has_values_from(run: Search, before: Search, declared: [Setting]) -> Bool {
  run.settings.size == declared.size and every i, entry in run.current().entries {
    (every earlier in before.current().entries {
      if earlier.name == entry.name { brings_in(declared[i], earlier.value, entry.value) }
    })
      and if (every earlier in before.settings { earlier.name != entry.name }) {
        identical(entry.value, declared[i].start)
      }
  }
}

// Whether a setting has its old position and evidence if its name, bounds, scale and
// multiple_of are as they were, and otherwise has none.
pub spec fn has_evidence_from(run: Search, before: Search) -> Bool {
  every i, after in run.settings {
    (every j, earlier in before.settings {
      if goes_on_as(earlier, after) {
        identical(run.point.position(i), before.point.position(j))
          and run.evidence.has_kept(i, before.evidence, j)
      }
    })
      and if (every earlier in before.settings { not goes_on_as(earlier, after) }) {
        run.point.position(i) == 0.0 and run.evidence.has_none_for(i)
      }
  }
}
