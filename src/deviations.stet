// Finds the settings in which a few members of a group differ from the rest.
import ./blanks { Outline }

// A section is absent or present, and a key is absent or has a template.
pub type State = absent | present | value(Text)

// The key is none if the deviation is a whole section.
pub data Deviation {
  section: Text,
  key: Text?,
  state: State,
  accounts: List<Text>,
  usual: State,
  usual_holders: Int,
  compared: Int,
}

// Above a quarter, `rare_among` would take the setting to vary by customer.
pub type Percent = Int where 0 <= it <= 25
pub const default_percent: Percent = 5

// Takes the accounts that hold each state of one section or key.
fn rare_among(
  holders: Map<State, List<Text>>,
  section: Str,
  key: Text?,
  percent: Percent,
) -> List<Deviation> {
  states = holders.entry_list()
  usual = states.max_by(state => state.value.size) else return []
  compared = states.sum(state => state.value.size)
  rare = states.filter(state => state.value.size <= max(1, compared * percent / 100))

  // If many have a value of their own, as with a customer number, then none of them stands out.
  if rare.size == states.size or rare.sum(state => state.value.size) > compared.ceil_div(4) {
    return []
  }

  rare.map(state => Deviation {
    section,
    key,
    state: state.key,
    accounts: state.value,
    usual: usual.key,
    usual_holders: usual.value.size,
    compared,
  })
}

// Returns the keys of each section that any member has.
fn names_in(outlines: [Outline], members: [Size]) -> Map<Text, Set<Text>> {
  var names = Map<Text, Set<Text>>()
  for member in members {
    for section, templates in outlines[member].templates {
      names.get_or_insert(section, Set()).extend(templates.keys())
    }
  }

  names
}

// Returns none if the customer isn't compared. A missing section is reported once, and not for each
// of its keys, and a withheld value isn't an absent one.
fn state_of(outline: Outline, section: Str, key: Text?) -> State? {
  name = key else return if outline.templates.has(section) { :present } else { :absent }
  templates = try outline.templates.get(section)
  if templates.get(name) is some(template) { return :value(template) }
  if outline.withheld.has((section, name)) { none } else { :absent }
}

pub fn in_group(outlines: [Outline], members: [Size], percent: Percent) -> List<Deviation> {
  var found = List<Deviation>()
  for section, keys in names_in(outlines, members) {
    for key in [none] + keys.map(key => some(copy key)) {
      var holders = Map<State, List<Text>>()
      for member in members {
        state = state_of(outlines[member], section, key) else continue
        holders.get_or_insert(state, []).push(outlines[member].account)
      }

      found.append(rare_among(holders, section, key, percent))
    }
  }

  found
}
