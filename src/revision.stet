// Matches a new list of declarations to a run's settings, by name.

import ./setting { Setting }
import ./values { Values }

pub type ReviseError =
  | duplicate_name(Text)
  // The setting was real and is now whole, or the reverse.
  | changed_kind(Text)
  // A move awaits its confirmation, or the round has a pair that wasn't abandoned.
  | not_between_rounds
  // The setting's value is within its new bounds, but isn't a multiple of its new multiple_of.
  | not_a_multiple(Text)

ReviseError is Shown {
  fn text(self) -> Text {
    match self {
      :duplicate_name(name) => "the setting {name} is declared twice"
      :changed_kind(name) => "the setting {name} can't change between real and whole"
      :not_between_rounds => "a run can only be revised between rounds"
      :not_a_multiple(name) =>
        "the setting {name} has a value that isn't a multiple of its new multiple_of"
    }
  }
}

// Whether no name is real in one list and whole in the other.
pub spec fn keep_kinds(earlier: [Setting], declared: [Setting]) -> Bool {
  every before in earlier {
    every after in declared {
      if before.name == after.name {
        (before.range is :real(_, _)) == (after.range is :real(_, _))
      }
    }
  }
}

// Whether every value that's within its new bounds is a multiple of its new multiple_of.
pub spec fn keep_multiples(values: Values, declared: [Setting]) -> Bool {
  every before in values.entries {
    every after in declared {
      if before.name == after.name and after.surrounds(before.value) { after.allows(before.value) }
    }
  }
}

// Whether each source is the earlier setting of that name and kind, or none if the name is new.
pub spec fn are_sources(sources: [Int?], earlier: [Setting], declared: [Setting]) -> Bool {
  sources.size == declared.size and every i, source in sources {
    if source is some(at) {
      0 <= at < earlier.size
        and earlier[at].name == declared[i].name
        and earlier[at].has_kind_of(declared[i])
    } else {
      every before in earlier { before.name != declared[i].name }
    }
  }
}

// Returns where each declared name is among the earlier settings, or none for a new one.
pub fn find_sources(earlier: [Setting], declared: [Setting]) -> List<Int?> fails ReviseError {
  proved require setting.have_distinct_names(earlier)
  claim succeeds == (setting.have_distinct_names(declared) and keep_kinds(earlier, declared))
  claim if succeeds { are_sources(result, earlier, declared) }

  if setting.repeated_name(declared) is some(name) { fail :duplicate_name(name) }

  var places = Map<Text, Int>()
  for at, before in earlier {
    invariant every name, place in places { 0 <= place < at and earlier[place].name == name }
    invariant every i in 0..at { places.has(earlier[i].name) }

    places[before.name] = at
  }

  var sources = List<Int?>()
  for done, after in declared {
    invariant are_sources(sources, earlier, declared[..done])

    source: Int? = places.get(after.name)
    if source is some(at) and not earlier[at].has_kind_of(after) { fail :changed_kind(after.name) }

    sources.push(source)
  }

  sources
}

// Whether two lists declare the same settings in the same order, apart from their starts.
pub fn differ_only_in_starts(earlier: [Setting], declared: [Setting]) -> Bool {
  claim result == setting.match_but_for_starts(earlier, declared)

  earlier.size == declared.size and every i, before in earlier {
    before.name == declared[i].name
      and before.has_range_of(declared[i])
      and before.nudge == declared[i].nudge
  }
}
