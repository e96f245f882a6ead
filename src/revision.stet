// Matches a new list of declarations to a run's settings, by name.

import ./setting { Setting }

pub type ReviseError =
  | duplicate_name(Text)
  // The setting was real and is now whole, or the reverse.
  | changed_kind(Text)
  // A move awaits its confirmation, or the round has a pair that wasn't abandoned.
  | not_between_rounds

ReviseError is Shown {
  fn text(self) -> Text {
    match self {
      :duplicate_name(name) => "the setting {name} is declared twice"
      :changed_kind(name) => "the setting {name} can't change between real and whole"
      :not_between_rounds => "a run can only be revised between rounds"
    }
  }
}

// Returns where each declared name is among the earlier settings, or none for a new one.
pub fn find_sources(earlier: [Setting], declared: [Setting]) -> List<Int?> fails ReviseError {
  if setting.repeated_name(declared) is some(name) { fail :duplicate_name(name) }

  var places = Map<Text, Int>()
  for at, setting in earlier { places[setting.name] = at }

  var sources = List<Int?>()
  for setting in declared {
    source: Int? = places.get(setting.name)
    if source is some(at) and not earlier[at].has_kind_of(setting) {
      fail :changed_kind(setting.name)
    }

    sources.push(source)
  }

  sources
}

// Whether two lists declare the same settings in the same order, apart from their starts.
pub fn differ_only_in_starts(earlier: [Setting], declared: [Setting]) -> Bool {
  earlier.size == declared.size and every i, setting in earlier {
    setting.name == declared[i].name
      and setting.has_range_of(declared[i])
      and setting.nudge == declared[i].nudge
  }
}
