// Decides whether a setting is marked as secret by its name: by --secret, or by a built-in word
// that --harmless doesn't excuse.
import ./apparent { Setting }
import ./lines { Line }
import ./patterns { Patterns }
import ./scanning
import ./words { has_secret_ending, has_secret_word }

pub fn is_marked(patterns: Patterns, section: Str, key: Str) -> Bool {
  // Nothing overrules --secret.
  claim every pattern in patterns.secret { result or not pattern.marks(section, key) }

  is_built_in = has_secret_word(section) or has_secret_word(key) or has_secret_ending(key)
  patterns.call_secret(section, key) or (is_built_in and not patterns.call_harmless(section, key))
}

// As in `SET foreign_key_checks`, where no other word is a built-in one.
fn ends_harmlessly(patterns: Patterns, section: Str, words: Str) -> Bool {
  key = scanning.key_at_end(words)
  if key.is_empty() or not patterns.call_harmless(section, key) { return false }
  pieces = words.split_text(key)
  others = pieces[..pieces.size - 1].join(key)
  not has_secret_word(others)
    and not has_secret_ending(others)
    and not patterns.call_secret(section, words)
    and not patterns.call_secret(section, key)
}

fn is_marked_in(section: Str, setting: Setting, patterns: Patterns) -> Bool {
  // Nor is --secret overruled inside a value.
  claim every pattern in patterns.secret { result or not pattern.marks(section, setting.key) }

  match setting.form {
    :keyed => is_marked(patterns, section, setting.key)
    :indented => is_marked(patterns, section, setting.key)
      and not ends_harmlessly(patterns, section, setting.key)
    :keyless => true
  }
}

// Under an indented header, a setting is in one section for a person and another for configparser.
// Either can mark it.
pub fn marks_setting(patterns: Patterns, setting: Setting) -> Bool {
  is_marked_in(setting.place.section, setting, patterns)
    or (setting.header != setting.place.section and is_marked_in(setting.header, setting, patterns))
}

// Whether --secret marks the setting, and not just a built-in word or a reference.
pub fn is_requested(setting: Setting, patterns: Patterns) -> Bool {
  patterns.call_secret(setting.place.section, setting.key)
    or patterns.call_secret(setting.header, setting.key)
}

// Whether --secret marks this line, or a setting that's written inside it.
pub fn holds_requested(patterns: Patterns, line: Line) -> Bool {
  not patterns.secret.is_empty()
    and apparent.settings_in(line).any(setting => is_requested(setting, patterns))
}

// Whether the line is marked, or has a marked setting written inside it.
pub fn holds_marked(patterns: Patterns, line: Line) -> Bool {
  has_secret_word(line.place.section)
    or apparent.settings_in(line).any(setting => marks_setting(patterns, setting))
}
