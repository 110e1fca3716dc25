// A file's lines, as configparser has them. Each is a section's name or one of its settings. Their
// texts may be real ones or templates.
import ./blanks { fill_text }
import ./config { Config }

// Where a line stands. A section's name has no key.
pub data Place { section: Text, key: Text? = none }

pub fn Place.filled(self, account: Str) -> Place {
  Place { section: fill_text(@section, account), key: @key.map(key => fill_text(key, account)) }
}

pub fn places_in(settings: Config) -> List<Place> {
  claim every place in result {
    settings.get(place.section) is some(section) and if place.key is some(key) { section.has(key) }
  }

  claim every name, section in settings {
    result.has(Place { section: name })
      and every key, _ in section { result.has(Place { section: name, key }) }
  }

  var places = List<Place>()
  for name, section in settings {
    places.push(Place { section: name })
    for key, _ in section { places.push(Place { section: name, key }) }
  }

  places
}

// A place in one account's file.
pub data Location { account: Text, place: Place }

pub fn Location.new(account: Text, section: Text, key: Text?) -> Location {
  Location { account, place: Place { section, key } }
}

// A section's name has an empty value.
pub data Line { place: Place, value: Text = "" }

pub fn Line.header(section: Text) -> Line { Line { place: Place { section } } }

pub fn Line.setting(section: Text, key: Text, value: Text) -> Line {
  Line { place: Place { section, key }, value }
}

pub fn Line.filled(self, account: Str) -> Line {
  Line { place: @place.filled(account), value: fill_text(@value, account) }
}

pub fn Line.replace(self, text: Str, other: Str) -> Line {
  key = @place.key.map(name => name.replace(text, other))
  Line {
    place: Place { section: @place.section.replace(text, other), key },
    value: @value.replace(text, other),
  }
}

// Whether its section, its key or its value passes the test.
pub fn Line.any_text(self, passes: fn(Text) -> Bool) -> Bool {
  passes(@place.section) or (@place.key is some(key) and passes(key)) or passes(@value)
}

pub fn Line.is_in(self, settings: Config) -> Bool {
  section = settings.get(@place.section) else return false
  section.get(@place.key else return true) == @value
}

// The file has to have that place.
pub fn line_at(settings: Config, place: Place) -> Line {
  key = place.key else return Line { place }
  Line { place, value: settings[place.section][key] }
}

pub fn lines_in(settings: Config) -> List<Line> {
  var lines = List<Line>()
  for name, section in settings {
    lines.push(Line.header(name))
    for key, value in section { lines.push(Line.setting(name, key, value)) }
  }

  lines
}

// What a file has at a place. A section is absent or present, and a key is absent or has a value.
pub type State = absent | present | value(Text)

pub fn state_at(settings: Config, place: Place) -> State {
  section = settings.get(place.section) else return :absent
  key = place.key else return :present
  if section.get(key) is some(value) { :value(value) } else { :absent }
}

pub spec fn is_state_in(state: State, templates: Config) -> Bool {
  state is :absent or any place: Place { state_at(templates, place) == state }
}
