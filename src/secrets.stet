// Decides which settings are secret, and takes them out. Profiles and the report are made from
// what's left.
import glob
import unicode
import ./apparent { Setting }
import ./config { Config }
import ./customer { Customer }
import ./spellings

// A section or a key is secret if its name contains one of these.
const secret_words: List<Text> = [
  "password", "passwort", "passwd", "passphrase", "kennwort", "passwört", "passwoert", "kennwört",
  "kennwoert", "secret", "geheim", "token", "credential", "zugangsdaten", "schlüssel", "schluessel",
]

// These also begin harmless words, such as "passive" and "keyboard", so they have to end a key.
const secret_endings: List<Text> = ["pass", "pw", "pwd", "key", "salt"]
const numbering = ascii_set("0123456789_-.")

// A shorter secret would turn up in other values by chance.
const min_searched_bytes = 6

// These are the values of switches such as `password_login`, so they aren't searched for.
const switch_words: List<Text> = [
  "enabled", "disabled", "required", "optional", "default", "aktiviert", "deaktiviert",
]

fn sounds_secret(section: Str, key: Str) -> Bool {
  secret_words.any(word => section.contains(word) or key.contains(word))
    or secret_endings.any(ending => key.trim_chars(numbering).ends_with(ending))
}

// A pattern is KEY or SECTION:KEY, with * and ?, in any case. No key can contain a colon.
pub fn matches(pattern: Str, section: Str, key: Str) -> Bool {
  (first, second) = pattern.cut_last(':')
  key_pattern = second else return matches_name(first, key)

  // Every section inherits the keys of [DEFAULT], so its secret may be written there.
  (section == "DEFAULT" or matches_name(first, section)) and matches_name(key_pattern, key)
}

fn matches_name(pattern: Str, name: Str) -> Bool {
  glob.matches_wildcard(unicode.lower(pattern), unicode.lower(name))
}

pub fn is_marked(patterns: [Text], section: Str, key: Str) -> Bool {
  claim every pattern in patterns { result or not matches(pattern, section, key) }

  patterns.any(pattern => matches(pattern, section, key))
    or sounds_secret(unicode.lower(section), unicode.lower(key))
}

// A pattern that marks nothing is probably misspelled, and would leave a secret exposed.
pub fn marks_anything(pattern: Str, customers: [Customer]) -> Bool {
  customers.any(customer => apparent.settings_of(customer.settings).any(setting => {
    matches(pattern, setting.section, setting.key)
      or matches(pattern, setting.source.0, setting.key)
  }))
}

// Under an indented header, a setting is in one section for a person and another for configparser.
// Either can mark it.
fn marked_in(customer: Customer, patterns: [Text]) -> List<Setting> {
  apparent.settings_of(customer.settings).filter(setting => {
    is_marked(patterns, setting.source.0, setting.key)
      or (setting.section != setting.source.0 and is_marked(patterns, setting.section, setting.key))
  })
}

fn is_distinctive(secret: Str, account: Str) -> Bool {
  secret.size >= min_searched_bytes
    and secret != account
    and not switch_words.has(secret.lower_ascii())
}

// Returns the texts that would give a customer's secrets away. One that could be anywhere by chance
// is searched for only as the password in a URL.
fn giveaways_of(customer: Customer, patterns: [Text]) -> List<Text> {
  var found = List<Text>()
  for setting in marked_in(customer, patterns) {
    for secret in spellings.of(setting.value) {
      text = if is_distinctive(secret, customer.account) { copy secret } else { ":{secret}@" }
      if text.size >= min_searched_bytes { found.push(text) }
    }
  }

  found
}

// The giveaways of all customers, by their first bytes. Since the files were copied, one customer's
// password may be in another's connection string.
type SecretValues { by_prefix: Map<List<u8>, Set<Text>> }

fn SecretValues.new(customers: [Customer], patterns: [Text]) -> SecretValues {
  var by_prefix = Map<List<u8>, Set<Text>>()
  for customer in customers {
    for text in giveaways_of(customer, patterns) {
      by_prefix.get_or_insert(text.bytes[..min_searched_bytes], Set()).add(text)
    }
  }

  SecretValues { by_prefix }
}

fn SecretValues.occur_in(self, value: [u8]) -> Bool {
  for start in 0..=value.size - min_searched_bytes {
    candidates = @by_prefix.get(value[start..start + min_searched_bytes]) else continue
    if candidates.any(candidate => value[start..].starts_with(candidate)) { return true }
  }

  false
}

fn SecretValues.are_revealed_by(self, text: Str) -> Bool {
  @occur_in(text) or @occur_in(spellings.unescaped(text))
}

// What may be shared or shown of a customer. Only this module can make one.
pub type Redacted {
  pub readonly account: Text,
  pub readonly settings: Config,

  // The sections and keys of settings that aren't marked, but were left out for containing a
  // secret.
  pub readonly withheld: Set<(Text, Text)>,
}

pub spec fn has_none_marked(settings: Config, patterns: [Text]) -> Bool {
  every name, section in settings {
    every key, _ in section { not is_marked(patterns, name, key) }
  }
}

fn redact_one(customer: Customer, patterns: [Text], values: SecretValues) -> Redacted {
  claim has_none_marked(result.settings, patterns)

  sources = Set.of(marked_in(customer, patterns).map(setting => copy setting.source))
  var settings: Config = Map(), withheld = Set<(Text, Text)>()
  for name, section in customer.settings {
    var kept: config.Section = Map()
    for key, value in section {
      if is_marked(patterns, name, key) or values.are_revealed_by(key) { continue }
      if sources.has((name, key)) or values.are_revealed_by(value) {
        withheld.add((name, key))
      } else {
        kept[key] = value
      }
    }

    settings[name] = kept
  }

  Redacted { account: customer.account, settings, withheld }
}

pub fn redact(customers: [Customer], patterns: [Text]) -> List<Redacted> {
  claim result.size == customers.size
  claim every customer in result { has_none_marked(customer.settings, patterns) }

  values = SecretValues(customers, patterns)
  customers.map(customer => redact_one(customer, patterns, values))
}
