// Follows `%(name)s`, which an application's configparser replaces with that key's value.
import unicode
import ./apparent { Setting }

pub fn has_any(setting: Setting) -> Bool { setting.value.contains("%(") }

fn names_in(value: Str) -> List<Text> {
  value.split_text("%(")[1..].filter_map(piece => {
    (name, some(_)) = piece.cut_text(")s") else return none
    unicode.name_key(name)
  })
}

// The settings of each section, by their keys in any case.
type Index = Map<Text, Map<Text, List<Setting>>>

// A setting under an indented header is in both of its sections.
fn index_of(settings: [Setting]) -> Index {
  var index: Index = Map()
  for setting in settings {
    for section in Set.of([copy setting.place.section, copy setting.header]) {
      edit keys = index.get_or_insert(section, Map())
      keys.get_or_insert(unicode.name_key(setting.key), []).push(setting)
    }
  }

  index
}

// Returns those of a file's settings that the marked ones refer to, directly or along a chain.
pub fn follow(marked: [Setting], settings: [Setting]) -> List<Setting> {
  starts = index_of(marked.filter(setting => has_any(setting)))
  if starts.is_empty() { return [] }

  index = index_of(settings)
  var found = Set<Setting>()
  for section, _ in index {
    // A section inherits the values of [DEFAULT], and expands them with its own keys too.
    scope = [copy section, copy "DEFAULT"]
    var pending = List<Setting>(), seen = Set<Text>()
    for name in scope {
      for _, same_key in starts.get(name) else continue { pending.extend(same_key) }
    }

    while pending.pop() is some(setting) {
      for key in names_in(setting.value) {
        if not seen.add(key) { continue }
        for name in scope {
          targets = index.get(name)?.get(key) else continue
          pending.extend(targets)
          found.extend(targets)
        }
      }
    }
  }

  found.keys()
}
