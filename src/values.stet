// A value for every setting, which is what a caller runs a trial with.

import ./setting { Setting, Value }

pub data Entry { name: Text, value: Value }

// The entries are in the order that the settings were declared.
pub data Values { entries: List<Entry> }

Values is Shown {
  fn text(self) -> Text {
    @entries.map(entry => "{entry.name}={entry.value}").join(" ")
  }
}

pub type LookupError = unknown(Text) | not_real(Text) | not_whole(Text)

LookupError is Shown {
  fn text(self) -> Text {
    match self {
      :unknown(name) => "no setting is named {name}"
      :not_real(name) => "the setting {name} is whole, and was read as real"
      :not_whole(name) => "the setting {name} is real, and was read as whole"
    }
  }
}

pub fn Values.get(self, name: Str) -> Value? {
  @entries.first_where(entry => entry.name == name)?.value
}

pub fn Values.real(self, name: Str) -> F64 fails LookupError {
  value = @get(name) else fail :unknown(name)
  :real(number) = value else fail :not_real(name)
  number
}

pub fn Values.whole(self, name: Str) -> Int fails LookupError {
  value = @get(name) else fail :unknown(name)
  :whole(number) = value else fail :not_whole(name)
  number
}

// Whether every whole setting that isn't pinned or held has a different value in each.
pub spec fn Values.vary_wholes(self, other: Values, settings: [Setting], held: [Bool]) -> Bool {
  @entries.size == settings.size
    and other.entries.size == settings.size
    and held.size == settings.size
    and every i, setting in settings {
      if setting.is_free_whole() and not held[i] { @entries[i].value != other.entries[i].value }
    }
}

// Whether each setting has a value that it allows, under its name.
pub spec fn Values.fit(self, settings: [Setting]) -> Bool {
  @entries.size == settings.size and every i, entry in @entries {
    entry.name == settings[i].name and settings[i].allows(entry.value)
  }
}

// A caller reads values by name, so that has to find each setting's own value, and never fail.
pub proof fn names_find_their_values(values: Values, settings: [Setting], index: Size) {
  require values.fit(settings), setting.have_distinct_names(settings), index < settings.size

  spec name = settings[index].name
  claim identical(values.get(name), some(values.entries[index].value))
  claim match values.entries[index].value {
    :real(number) => identical(values.real(name), number)
    :whole(number) => values.whole(name) == number
  }
}
