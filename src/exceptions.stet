// How one customer's settings differ from a profile's. Written as JSON, this is a merge patch
// (RFC 7396): none removes a key or a section, and anything else sets it.
import ./config { Config, Section }

pub type KeyExceptions = Map<Text, Text?>
pub type Exceptions = Map<Text, KeyExceptions?>

// These two say what exceptions mean: `after` is `base` with them applied, and nothing else.
pub spec fn keys_give(base: Section?, changes: KeyExceptions, after: Section) -> Bool {
  every key: Text {
    after.get(key) == if changes.get(key) is some(value) { value } else { inherited(base, key) }
  }
}

pub spec fn give(base: Config, exceptions: Exceptions, after: Config) -> Bool {
  every name: Text {
    match exceptions.get(name) {
      none => after.get(name) == base.get(name)
      some(none) => not after.has(name)
      some(some(changes)) => after.has(name) and keys_give(base.get(name), changes, after[name])
    }
  }
}

fn inherited(base: Section?, key: Str) -> Text? { (try base).get(key) }

fn keys_between(base: Section?, wanted: Section) -> KeyExceptions {
  claim keys_give(base, result, wanted)

  // No exception repeats what the profile already says.
  claim every key, value in result { value != inherited(base, key) }

  var changes: KeyExceptions = Map()
  for key, value in wanted {
    invariant every other: Text {
      is_set =
        wanted.has(other) and not _rest.has(other) and inherited(base, other) != wanted[other]
      changes.has(other) == is_set and (not is_set or changes[other] == wanted[other])
    }

    if inherited(base, key) != value { changes[key] = value }
  }

  if base is some(section) {
    for key, _ in section {
      invariant every other: Text {
        is_listed = inherited(base, other) != wanted.get(other)
          and (wanted.has(other) or not _rest.has(other))
        changes.has(other) == is_listed and (not is_listed or changes[other] == wanted.get(other))
      }

      if not wanted.has(key) { changes[key] = none }
    }
  }

  changes
}

// The exceptions that are listed so far give the wanted sections.
spec fn are_right(base: Config, exceptions: Exceptions, wanted: Config) -> Bool {
  every name, change in exceptions {
    match change {
      none => not wanted.has(name)
      some(changes) => wanted.has(name) and keys_give(base.get(name), changes, wanted[name])
    }
  }
}

pub fn between(base: Config, wanted: Config) -> Exceptions {
  claim give(base, result, wanted)
  claim every name, _ in result { base.get(name) != wanted.get(name) }

  var exceptions: Exceptions = Map()
  for name, section in wanted {
    invariant every other: Text {
      exceptions.has(other)
        == (wanted.has(other) and not _rest.has(other) and base.get(other) != wanted.get(other))
    }

    invariant are_right(base, exceptions, wanted)

    if base.get(name) != section { exceptions[name] = keys_between(base.get(name), section) }
  }

  for name, _ in base {
    invariant every other: Text {
      exceptions.has(other)
        == ((wanted.has(other) or not _rest.has(other)) and base.get(other) != wanted.get(other))
    }

    invariant are_right(base, exceptions, wanted)

    if not wanted.has(name) { exceptions[name] = none }
  }

  exceptions
}

fn apply_to_keys(base: Section?, changes: KeyExceptions) -> Section {
  claim keys_give(base, changes, result)

  var section: Section = base else Map()
  for key, change in changes {
    if change is some(value) { section[key] = value } else { section.swap_remove(key) }
  }

  section
}

pub fn apply(base: Config, exceptions: Exceptions) -> Config {
  claim give(base, exceptions, result)

  // Exceptions have only one meaning, so this undoes `between`.
  claim every wanted: Config {
    if give(base, exceptions, wanted) { result == wanted }
  } by {
    if give(base, exceptions, wanted) { have_one_meaning(base, exceptions, result, wanted) }
  }

  var settings = copy base
  for name, change in exceptions {
    if change is some(changes) {
      settings[name] = apply_to_keys(base.get(name), changes)
    } else {
      settings.swap_remove(name)
    }
  }

  settings
}

proof fn have_one_meaning(base: Config, exceptions: Exceptions, first: Config, second: Config) {
  require give(base, exceptions, first), give(base, exceptions, second)
  claim first == second
}

// Counts each key that's set or removed, and each section that's removed or added empty.
pub fn count(exceptions: Exceptions) -> Int {
  exceptions.values().sum(change => if change is some(keys) { max(keys.size, 1) } else { 1 })
}
