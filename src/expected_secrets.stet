// Finds the secrets in expectations, by putting them into each customer's file. They may be new
// passwords, which no file has yet.
import ./apparent { Setting }
import ./blanks { anyone, fill_text }
import ./customer { Customer }
import ./expectation { Expectation }
import ./patterns { Patterns }
import ./references
import ./search { Search }
import ./secrets { is_marked, marks_setting }

// Returns the settings in an expectation that their names would mark in that account's file.
fn marked_by_name(
  expected: Expectation,
  account: Text,
  file: [Setting],
  patterns: Patterns,
) -> List<Setting> {
  claim if expects_secret(expected, account, patterns) {
    any setting in result { setting.value == fill_text(expected.value, account) }
  }

  line = expected.line().filled(account)
  header: Text? = match file.first_where(setting => setting.place == line.place) {
    some(found) if found.header != line.place.section => found.header
    else => none
  }

  // A built-in word that's only in the account's name is there by chance.
  is_marked_for_anyone = apparent.settings_in(expected.line().filled(anyone), header)
    .any(setting => marks_setting(patterns, setting))
  apparent.settings_in(line, header).filter(setting => {
    secrets.is_requested(setting, patterns)
      or (is_marked_for_anyone and marks_setting(patterns, setting))
  })
}

spec fn has_marked_name(expected: Expectation, account: Str, patterns: Patterns) -> Bool {
  is_marked(patterns, fill_text(expected.section, account), fill_text(expected.key, account))
}

// Its name is marked, and not just through the account's, and its value can't be anywhere by
// chance.
spec fn expects_secret(expected: Expectation, account: Text, patterns: Patterns) -> Bool {
  has_marked_name(expected, anyone, patterns)
    and has_marked_name(expected, account, patterns)
    and secrets.is_distinctive(fill_text(expected.value, account), account)
}

// The text doesn't contain a secret that's expected of any customer.
pub spec fn quotes_no_expected_secret(
  text: Str,
  expectations: [Expectation],
  customers: [Customer],
  patterns: Patterns,
) -> Bool {
  opaque
  every owner in customers {
    every expected in expectations {
      if expects_secret(expected, owner.account, patterns) {
        not text.contains(fill_text(expected.value, owner.account))
      }
    }
  }
}

spec fn lists_secrets_of(
  texts: [Text],
  expectations: [Expectation],
  account: Text,
  patterns: Patterns,
) -> Bool {
  every expected in expectations {
    if expects_secret(expected, account, patterns) { texts.has(fill_text(expected.value, account)) }
  }
}

// Returns the expected settings that their names mark in that customer's file, and all that those
// or the file's own secrets refer to.
fn marks_in(customer: Customer, expectations: [Expectation], patterns: Patterns) -> List<Setting> {
  claim every expected in expectations {
    if expects_secret(expected, customer.account, patterns) {
      any setting in result { setting.value == fill_text(expected.value, customer.account) }
    }
  }

  (account, file) = (customer.account, apparent.settings_of(customer.settings))
  by_name = expectations.flat_map(expected => marked_by_name(expected, account, file, patterns))
  referring =
    file.filter(setting => references.has_any(setting) and marks_setting(patterns, setting))
  added = expectations.flat_map(expected => apparent.settings_in(expected.line().filled(account)))
  by_name + references.follow(by_name + referring, file + added)
}

pub type ExpectedSecrets {
  // The numbers of the expectations that any file marks, or would mark if it met them.
  pub readonly marked: Set<Int>,
  giveaways: Search,
}

pub spec fn ExpectedSecrets.occur_in(self, text: Text) -> Bool {
  any giveaway in @giveaways.texts { text.contains(giveaway) }
}

pub spec fn ExpectedSecrets.cover(
  self,
  expectations: [Expectation],
  customers: [Customer],
  patterns: Patterns,
) -> Bool {
  every text: Text {
    @occur_in(text) or quotes_no_expected_secret(text, expectations, customers, patterns)
  }
}

pub fn ExpectedSecrets.new(
  expectations: [Expectation],
  customers: [Customer],
  patterns: Patterns,
) -> ExpectedSecrets {
  claim result.cover(expectations, customers, patterns)

  var marked = Set<Int>(), giveaways = List<Text>()
  for done, customer in customers {
    invariant every i in 0..done {
      lists_secrets_of(giveaways, expectations, customers[i].account, patterns)
    }

    settings = marks_in(customer, expectations, patterns)
    giveaways.append(secrets.giveaways_among(settings, customer.account))
    for expected in expectations {
      place = expected.line().place.filled(customer.account)
      if settings.any(setting => setting.place == place) { marked.add(expected.number) }
    }
  }

  ExpectedSecrets { marked, giveaways: Search(giveaways) }
}

pub fn ExpectedSecrets.are_revealed_by(self, text: Text, account: Str) -> Bool {
  claim result or not @occur_in(text)

  secrets.reveals(text, @giveaways, account)
}
