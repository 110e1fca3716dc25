// The patterns of --secret and --harmless, and the settings that each reaches.
import glob
import unicode
import ./apparent
import ./customer { Customer }

// KEY or SECTION:KEY, with * and ?, in any case.
pub data Pattern { section: Text?, key: Text }

// No key can contain a colon.
pub fn Pattern.new(text: Str) -> Pattern {
  claim result.text() == text

  (section, some(key)) = text.cut_last(':') else return Pattern { section: none, key: text }
  Pattern { section, key }
}

pub fn Pattern.text(self) -> Text {
  if @section is some(section) { "{section}:{@key}" } else { @key }
}

pub fn Pattern.has_wildcard_key(self) -> Bool { @key.has('*') or @key.has('?') }

fn matches_name(pattern: Str, name: Str) -> Bool {
  glob.matches_wildcard(unicode.nfc(unicode.lower(pattern)), unicode.nfc(unicode.lower(name)))
}

fn Pattern.names_section(self, name: Str) -> Bool { matches_name(@section else return true, name) }

// Any section may override a key of [DEFAULT].
fn Pattern.marks_every_section(self) -> Bool {
  (@section else return true).equals_no_case_ascii("DEFAULT")
}

// Whether it reaches a setting as --secret. Every section inherits the keys of [DEFAULT], so its
// secret may be written there.
pub fn Pattern.marks(self, section: Str, key: Str) -> Bool {
  (section == "DEFAULT" or @marks_every_section() or @names_section(section))
    and matches_name(@key, key)
}

// Whether it reaches a setting as --harmless. A special case for [DEFAULT] would expose more than
// was asked.
fn Pattern.calls_harmless(self, section: Str, key: Str) -> Bool {
  @names_section(section) and matches_name(@key, key)
}

fn Pattern.names_section_of(self, customer: Customer) -> Bool {
  customer.settings.any((name, _) => @names_section(name))
    or apparent.settings_of(customer.settings).any(setting => @names_section(setting.header))
}

// A pattern that marks nothing is probably misspelled, and would leave a secret exposed.
pub fn Pattern.marks_anything(self, customers: [Customer]) -> Bool {
  // The keys of [DEFAULT] match whatever section is named, so that has to be looked for by itself.
  has_section = @marks_every_section() or customers.any(customer => @names_section_of(customer))
  has_section and customers.any(customer => apparent.settings_of(customer.settings).any(setting => {
    @marks(setting.header, setting.key) or @marks(setting.place.section, setting.key)
  }))
}

pub fn Pattern.calls_anything_harmless(self, customers: [Customer]) -> Bool {
  customers.any(customer => apparent.settings_of(customer.settings).any(setting => {
    setting.form is not :keyless
      and (@calls_harmless(setting.header, setting.key)
        or @calls_harmless(setting.place.section, setting.key))
  }))
}

// What the command line says about names.
pub data Patterns { secret: List<Pattern> = [], harmless: List<Pattern> = [] }

pub spec fn are_written_as(patterns: [Pattern], texts: [Text]) -> Bool {
  patterns.size == texts.size and every i, text in texts {
    match patterns[i].section {
      some(section) => text == "{section}:{patterns[i].key}"
      none => text == patterns[i].key
    }
  }
}

pub fn Patterns.new(secret: [Text] = [], harmless: [Text] = []) -> Patterns {
  Patterns {
    secret: secret.map(text => Pattern(text)),
    harmless: harmless.map(text => Pattern(text)),
  }
}

pub fn Patterns.call_secret(self, section: Str, key: Str) -> Bool {
  @secret.any(pattern => pattern.marks(section, key))
}

pub fn Patterns.call_harmless(self, section: Str, key: Str) -> Bool {
  @harmless.any(pattern => pattern.calls_harmless(section, key))
}

// A key may have moved out from under the indented header that its pattern names. It's then marked
// wherever it is.
pub fn Patterns.widened_for(self, customers: [Customer]) -> Patterns {
  claim result.harmless == @harmless and every pattern in @secret { result.secret.has(pattern) }

  idle =
    @secret.filter(pattern => pattern.section is not none and not pattern.marks_anything(customers))
  keys = idle.map(pattern => Pattern { section: none, key: pattern.key })
  Patterns { secret: @secret + keys, harmless: @harmless }
}
