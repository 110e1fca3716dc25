// Decides which settings are secret, and which others would give a secret away.
import unicode
import ./apparent { Setting }
import ./customer { Customer }
import ./lines { Line, Place }
import ./patterns { Patterns }
import ./references
import ./scanning
import ./search { Search }
import ./spellings
import ./words { has_secret_ending, has_secret_word }

// A shorter secret would turn up in other values by chance.
const min_searched_bytes = 6

// These are the values of switches such as `password_login`, so they aren't searched for.
const switch_words: List<Text> = [
  "enabled", "disabled", "required", "optional", "default", "aktiviert", "deaktiviert",
]

pub fn is_marked(patterns: Patterns, section: Str, key: Str) -> Bool {
  // Nothing overrules --secret.
  claim every pattern in patterns.secret { result or not pattern.marks(section, key) }

  is_built_in = has_secret_word(section) or has_secret_word(key) or has_secret_ending(key)
  patterns.call_secret(section, key) or (is_built_in and not patterns.call_harmless(section, key))
}

// As in `SET foreign_key_checks`, where no other word is a built-in one.
fn ends_harmlessly(patterns: Patterns, section: Str, words: Str) -> Bool {
  key = scanning.key_at_end(words)
  if key.is_empty() or not patterns.call_harmless(section, key) { return false }
  pieces = words.split_text(key)
  others = pieces[..pieces.size - 1].join(key)
  not has_secret_word(others)
    and not has_secret_ending(others)
    and not patterns.call_secret(section, words)
    and not patterns.call_secret(section, key)
}

fn is_marked_in(section: Str, setting: Setting, patterns: Patterns) -> Bool {
  // Nor is --secret overruled inside a value.
  claim every pattern in patterns.secret { result or not pattern.marks(section, setting.key) }

  match setting.form {
    :keyed => is_marked(patterns, section, setting.key)
    :indented => is_marked(patterns, section, setting.key)
      and not ends_harmlessly(patterns, section, setting.key)
    :keyless => true
  }
}

// Under an indented header, a setting is in one section for a person and another for configparser.
// Either can mark it.
pub fn marks_setting(patterns: Patterns, setting: Setting) -> Bool {
  is_marked_in(setting.place.section, setting, patterns)
    or (setting.header != setting.place.section and is_marked_in(setting.header, setting, patterns))
}

// Whether --secret marks the setting, and not just a built-in word or a reference.
pub fn is_requested(setting: Setting, patterns: Patterns) -> Bool {
  patterns.call_secret(setting.place.section, setting.key)
    or patterns.call_secret(setting.header, setting.key)
}

// Whether --secret marks this line, or a setting that's written inside it.
pub fn holds_requested(patterns: Patterns, line: Line) -> Bool {
  not patterns.secret.is_empty()
    and apparent.settings_in(line).any(setting => is_requested(setting, patterns))
}

// Whether the line is marked, or has a marked setting written inside it.
pub fn holds_marked(patterns: Patterns, line: Line) -> Bool {
  has_secret_word(line.place.section)
    or apparent.settings_in(line).any(setting => marks_setting(patterns, setting))
}

// A file's marked settings.
data Marks { by_name: List<Setting>, by_reference: List<Setting> }

fn marks_in(customer: Customer, patterns: Patterns) -> Marks {
  claim every name, section in customer.settings {
    every key, value in section {
      if is_marked(patterns, name, key) { apparent.lists(result.by_name, name, key, value) }
    }
  }

  settings = apparent.settings_of(customer.settings)
  by_name = settings.filter(setting => marks_setting(patterns, setting))
  Marks { by_name, by_reference: references.follow(by_name, settings) }
}

// The setting is marked by its name, or by a reference in its owner's file.
pub spec fn is_secret(
  owner: Customer,
  patterns: Patterns,
  section: Text,
  key: Text,
  value: Text,
) -> Bool {
  opaque
  is_marked(patterns, section, key)
    or apparent.lists(marks_in(owner, patterns).by_reference, section, key, value)
}

pub fn is_distinctive(secret: Str, account: Str) -> Bool {
  claim result or secret.size < 6 or secret == account or switch_words.has(secret.lower_ascii())

  secret.size >= min_searched_bytes
    and secret != account
    and not switch_words.has(secret.lower_ascii())
}

// Returns the texts that would give a secret away. One that could be anywhere by chance is searched
// for only as the password in a URL.
fn giveaways_of(value: Str, account: Str) -> List<Text> {
  claim every text in result { text.size >= min_searched_bytes }
  claim if is_distinctive(value, account) { result.has(value) }

  written = spellings.of(value)
  exact =
    written.map(secret => if is_distinctive(secret, account) { copy secret } else { ":{secret}@" })
  similar = written
    .filter(
      secret => is_distinctive(secret, account) and not unicode.equals_no_case(secret, account)
    )
    .flat_map(secret => spellings.likenesses_of(secret, account))
  (exact + similar).filter(text => text.size >= min_searched_bytes)
}

pub fn giveaways_among(marked: [Setting], account: Str) -> List<Text> {
  claim every text in result { text.size >= min_searched_bytes }
  claim every setting in marked {
    if is_distinctive(setting.value, account) { result.has(setting.value) }
  }

  var found = List<Text>()
  for setting in marked { found.append(giveaways_of(setting.value, account)) }

  found
}

// The value of each marked setting is among the texts, unless it could be anywhere by chance.
spec fn lists_secrets_of(texts: [Text], customer: Customer, patterns: Patterns) -> Bool {
  every name, section in customer.settings {
    every key, value in section {
      if is_secret(customer, patterns, name, key, value)
          and is_distinctive(value, customer.account) {
        texts.has(value)
      }
    }
  }
}

spec fn lists_references_of(
  referred: Set<(Text, Text, Text)>,
  customer: Customer,
  patterns: Patterns,
) -> Bool {
  every name, section in customer.settings {
    every key, value in section {
      if is_secret(customer, patterns, name, key, value) {
        is_marked(patterns, name, key) or referred.has((customer.account, name, key))
      }
    }
  }
}

// These are all customers' secrets. Since the files were copied, one customer's password may be in
// another's connection string.
pub type Secrets {
  pub readonly patterns: Patterns,
  pub readonly giveaways: Search,

  // The account and the place of each text in which a person would see a marked setting.
  pub readonly sources: Set<(Text, Place)>,

  // The account, section and key of each setting that a marked value refers to.
  referred: Set<(Text, Text, Text)>,

  // The same for each that --secret marks, perhaps only through an indented header above it.
  pub readonly requested: Set<(Text, Text, Text)>,
}

// The text doesn't contain the value of anyone's marked setting. That leaves out other spellings,
// and values that could be anywhere by chance.
pub spec fn quotes_no_secret(text: Str, customers: [Customer], patterns: Patterns) -> Bool {
  opaque
  every owner in customers {
    every name, section in owner.settings {
      every key, value in section {
        if is_secret(owner, patterns, name, key, value) and is_distinctive(value, owner.account) {
          not text.contains(value)
        }
      }
    }
  }
}

pub spec fn Secrets.include_all_of(self, customer: Customer) -> Bool {
  lists_references_of(@referred, customer, @patterns)
}

pub spec fn Secrets.cover(self, customers: [Customer]) -> Bool {
  (every text: Text {
    @occur_in(text) or quotes_no_secret(text, customers, @patterns)
  }) and every customer in customers { @include_all_of(customer) }
}

pub fn Secrets.new(customers: [Customer], patterns: Patterns) -> Secrets {
  claim result.patterns == patterns
  claim result.cover(customers)

  var giveaways = List<Text>(), sources = Set<(Text, Place)>()
  var referred = Set<(Text, Text, Text)>(), requested = Set<(Text, Text, Text)>()
  for done, customer in customers {
    invariant every i in 0..done { lists_secrets_of(giveaways, customers[i], patterns) }
    invariant every i in 0..done { lists_references_of(referred, customers[i], patterns) }

    marks = marks_in(customer, patterns)
    referred.extend(
      marks.by_reference.map(
        setting => (copy customer.account, copy setting.place.section, copy setting.key)
      )
    )

    for setting in marks.by_name {
      if setting.place.key == setting.key and is_requested(setting, patterns) {
        requested.add((customer.account, setting.place.section, setting.key))
      }
    }

    marked = marks.by_name + marks.by_reference
    giveaways.append(giveaways_among(marked, customer.account))
    for setting in marked { sources.add((customer.account, setting.place)) }
  }

  Secrets { patterns, giveaways: Search(giveaways), sources, referred, requested }
}

pub fn Secrets.include(self, account: Text, section: Text, key: Text) -> Bool {
  is_marked(@patterns, section, key) or @referred.has((account, section, key))
}

pub spec fn Secrets.occur_in(self, text: Text) -> Bool {
  any giveaway in @giveaways.texts { text.contains(giveaway) }
}

pub spec fn Secrets.are_absent_from(
  self,
  account: Text,
  section: Text,
  key: Text,
  value: Text,
) -> Bool {
  opaque
  not is_marked(@patterns, section, key)
    and not @referred.has((account, section, key))
    and not @occur_in(key)
    and not @occur_in(value)
}

pub fn reveals(text: Str, giveaways: Search, account: Str) -> Bool {
  giveaways.finds_any_in(text)
    or spellings.readings_of(text).any(reading => giveaways.finds_any_in(reading))
    or spellings.likenesses_of(text, account).any(likeness => giveaways.finds_any_in(likeness))
}

// Nothing is shown of such a section, not even its name.
pub fn Secrets.hides_section(self, account: Text, name: Text) -> Bool {
  claim result or not @occur_in(name)

  has_secret_word(name)
    or @sources.has((account, Place { section: name }))
    or reveals(name, @giveaways, account)
}

// A secret setting's key is marked, or has a copy of a secret. A withheld one is left out for any
// other reason.
pub type Verdict = public | withheld | secret

pub fn Secrets.verdict(self, account: Text, section: Text, key: Text, value: Text) -> Verdict {
  claim result is :secret or not (is_marked(@patterns, section, key) or @occur_in(key))
  claim if result is :public { @are_absent_from(account, section, key, value) }

  if is_marked(@patterns, section, key) or reveals(key, @giveaways, account) { return :secret }
  if @referred.has((account, section, key)) { return :withheld }
  if @sources.has((account, Place { section, key })) or reveals(value, @giveaways, account) {
    :withheld
  } else {
    :public
  }
}
