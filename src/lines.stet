// A file's lines, as configparser has them. Each is a section's name or one of its settings. Their
// texts may be real ones or templates.
import ./blanks { fill_text }
import ./config { Config }

// Where a line stands. A section's name has no key.
pub data Place { section: Text, key: Text? = none }

pub fn Place.filled(self, account: Str) -> Place {
  Place { section: fill_text(@section, account), key: @key.map(key => fill_text(key, account)) }
}

pub fn places_in(settings: Config) -> List<Place> {
  claim every place in result {
    settings.get(place.section) is some(section) and if place.key is some(key) { section.has(key) }
  }

  claim every name, section in settings {
    result.has(Place { section: name })
      and every key, _ in section { result.has(Place { section: name, key }) }
  }

  var places = List<Place>()
  for name, section in settings {
    places.push(Place { section: name })
    for key, _ in section { places.push(Place { section: name, key }) }
  }

  places
}

// What a file has at a place. A section is absent or present, and a key is absent or has a value.
pub type State = absent | present | value(Text)

pub fn state_at(settings: Config, place: Place) -> State {
  section = settings.get(place.section) else return :absent
  key = place.key else return :present
  if section.get(key) is some(value) { :value(value) } else { :absent }
}

pub spec fn is_state_in(state: State, templates: Config) -> Bool {
  state is :absent or any place: Place { state_at(templates, place) == state }
}
