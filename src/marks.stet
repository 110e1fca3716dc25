// Collects one customer's marked settings, and those that they refer to. There are three uses,
// whose differences are meant:
// - `Marks.in_file` decides what's hidden. Hiding too much does little harm, so every mark counts.
// - `Marks.for_audit` decides what an edited profile may not have. A refusal stops the run, so a
//   mark doesn't count if it comes from the account's name by chance.
// - `Marks.in_expectations` finds new passwords, which no file has yet. They're hidden for every
//   customer, so a mark that's there by chance doesn't count here either.
import ./apparent { Setting }
import ./blanks { anyone, fill_text }
import ./customer { Customer }
import ./expectation { Expectation }
import ./lines { Place, line_at }
import ./marked_names { is_marked, is_requested, marks_setting }
import ./patterns { Patterns }
import ./references
import ./scanning
import ./words { has_word_around, is_distinctive }

pub data Marks { account: Text, by_name: List<Setting>, by_reference: List<Setting> }

// A reference may reach any of `settings`, and is followed from `by_name` and from `other_secrets`.
fn Marks.new(
  account: Text,
  take by_name: List<Setting>,
  settings: [Setting],
  other_secrets: [Setting] = [],
) -> Marks {
  claim result.account == account and result.by_name == by_name

  by_reference = references.follow(by_name + other_secrets, settings)
  Marks { account, by_name, by_reference }
}

pub fn Marks.has_any_at(self, place: Place) -> Bool {
  @by_name.any(setting => setting.place == place)
    or @by_reference.any(setting => setting.place == place)
}

pub fn Marks.in_file(customer: Customer, patterns: Patterns) -> Marks {
  claim result.account == customer.account
  claim every name, section in customer.settings {
    every key, value in section {
      if is_marked(patterns, name, key) { apparent.lists(result.by_name, name, key, value) }
    }
  }

  settings = apparent.settings_of(customer.settings)
  Marks(customer.account, settings.filter(setting => marks_setting(patterns, setting)), settings)
}

// A setting is marked by chance if it wouldn't be with `anyone` for its account's name, as in
// [vhost geheimtipp.de]. What --secret marks is always meant, even for just one account.
fn is_marked_on_purpose(
  setting: Setting,
  patterns: Patterns,
  is_marked_for_anyone: fn() -> Bool,
) -> Bool {
  marks_setting(patterns, setting) and (is_requested(setting, patterns) or is_marked_for_anyone())
}

// The account `pass` is in `password` only by chance.
fn without_account(name: Str, account: Str) -> Text {
  if has_word_around(name, account) { name } else { name.replace(account, anyone) }
}

// A file has no blanks to fill with `anyone`, so this looks for the account's name in its texts.
fn stays_marked_if_renamed(setting: Setting, owner: Customer) -> Bool {
  // `-p` begins a password only after the word mysql, which may be just the account's name, as in
  // `rsync /srv/mysql01 -ptgoDrl`. That word isn't in the setting, so its line is scanned again.
  if setting.form is :keyless and scanning.names_mysql(owner.account) {
    line = line_at(owner.settings, setting.place).replace(owner.account, anyone)
    return apparent.settings_in(line).any(other => other.form is :keyless)
  }

  renamed = Setting {
    ..setting,
    header: without_account(setting.header, owner.account),
    key: without_account(setting.key, owner.account),
    place: Place { section: without_account(setting.place.section, owner.account) },
  }

  marks_setting(Patterns {}, renamed)
}

// Takes the settings that a person would see in the owner's file.
pub fn Marks.for_audit(owner: Customer, settings: [Setting], patterns: Patterns) -> Marks {
  by_name = settings.filter(setting => {
    is_marked_on_purpose(setting, patterns, () => stays_marked_if_renamed(setting, owner))
  })

  Marks(owner.account, by_name, settings)
}

spec fn has_marked_name(expected: Expectation, account: Str, patterns: Patterns) -> Bool {
  is_marked(patterns, fill_text(expected.section, account), fill_text(expected.key, account))
}

// Its name is marked, and not just through the account's, and its value can't be anywhere by
// chance.
pub spec fn expects_secret(expected: Expectation, account: Text, patterns: Patterns) -> Bool {
  has_marked_name(expected, anyone, patterns)
    and has_marked_name(expected, account, patterns)
    and is_distinctive(fill_text(expected.value, account), account)
}

fn indented_header_above(place: Place, file: [Setting]) -> Text? {
  found = try file.first_where(setting => setting.place == place)
  if found.header == place.section { none } else { found.header }
}

// Returns the settings in an expectation that their names would mark in that account's file.
fn expected_by_name(
  expected: Expectation,
  account: Text,
  file: [Setting],
  patterns: Patterns,
) -> List<Setting> {
  claim if expects_secret(expected, account, patterns) {
    any setting in result { setting.value == fill_text(expected.value, account) }
  }

  line = expected.line().filled(account)
  header = indented_header_above(line.place, file)
  is_marked_for_anyone = apparent.settings_in(expected.line().filled(anyone), header)
    .any(setting => marks_setting(patterns, setting))
  apparent.settings_in(line, header)
    .filter(setting => is_marked_on_purpose(setting, patterns, () => is_marked_for_anyone))
}

// Puts the expectations into the customer's file, whose own secrets may refer to them.
pub fn Marks.in_expectations(
  customer: Customer,
  expectations: [Expectation],
  patterns: Patterns,
) -> Marks {
  claim result.account == customer.account
  claim every expected in expectations {
    if expects_secret(expected, customer.account, patterns) {
      any setting in result.by_name { setting.value == fill_text(expected.value, customer.account) }
    }
  }

  (account, file) = (customer.account, apparent.settings_of(customer.settings))
  by_name = expectations.flat_map(expected => expected_by_name(expected, account, file, patterns))
  referring =
    file.filter(setting => references.has_any(setting) and marks_setting(patterns, setting))
  added = expectations.flat_map(expected => apparent.settings_in(expected.line().filled(account)))
  Marks(account, by_name, file + added, other_secrets: referring)
}
