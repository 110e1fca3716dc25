// Finds who differs from each expectation. Real names and values decide that, secrets included, and
// a finding keeps only what may be shown.
import ./blanks { anyone, fill_text }
import ./config { Config }
import ./customer { Customer }
import ./expectation { Expectation, has_setting }
import ./expected_secrets { ExpectedSecrets, quotes_no_expected_secret }
import ./lines { Line, State, is_state_in }
import ./marked_names { holds_marked, is_marked }
import ./outlining { Outline }
import ./patterns { Patterns }
import ./public { shares_no_secret }
import ./secrets { Secrets, quotes_no_secret }

pub type Finding =
  | shown(Expectation, State)
  | withheld(Expectation)  // The customer's value contains a secret.
  | secret(Int)            // Only the expectation's number may be shown.

// The accounts that differ from one expectation. Only this module can make one.
pub type Outcome { pub readonly entries: Map<Finding, List<Text>> = Map() }

spec fn Outcome.names(self, account: Text) -> Bool {
  any _, accounts in @entries { accounts.has(account) }
}

fn Outcome.add(edit self, finding: Finding, account: Text) {
  claim @entries.has(finding) and @entries[finding].has(account)
  claim every other: Text {
    @names(other) == (other == account or (old self).names(other))
  }

  @entries.get_or_insert(finding, []).push(account)
}

spec fn differs(account: Text, expected: Expectation, customers: [Customer]) -> Bool {
  any customer in customers {
    customer.account == account and not has_setting(customer, expected)
  }
}

// Whether the expected setting would be marked in that account's file, or have a copy of a secret.
fn holds_secret(expected: Expectation, account: Text, known: Secrets) -> Bool {
  claim every customers: [Customer] {
    if known.cover(customers) {
      result or is_public(expected, account, customers, known.patterns)
    }
  }

  setting = expected.line().filled(account)
  header = Line.header(setting.place.section)
  [header, setting].any(line => holds_marked(known.patterns, line))
    or setting.any_text(text => known.giveaways.are_revealed_by(text, account))
}

// A secret with two braces in a row may have been pasted in without doubling them.
fn has_copy_as_written(expected: Expectation, known: Secrets, planned: ExpectedSecrets) -> Bool {
  [expected.section, expected.key, expected.value].any(template => {
    text = template.replace(blanks.blank, anyone)
    known.giveaways.are_revealed_by(text, anyone) or planned.giveaways.are_revealed_by(text, anyone)
  })
}

// With that account's name filled in, it isn't marked and has no copy of anyone's secret.
spec fn is_public(
  expected: Expectation,
  account: Text,
  customers: [Customer],
  patterns: Patterns,
) -> Bool {
  opaque
  (section, key) = (fill_text(expected.section, account), fill_text(expected.key, account))
  not is_marked(patterns, section, key)
    and quotes_no_secret(section, customers, patterns)
    and quotes_no_secret(key, customers, patterns)
    and quotes_no_secret(fill_text(expected.value, account), customers, patterns)
}

spec fn Finding.is_public_for(
  self,
  account: Text,
  customers: [Customer],
  patterns: Patterns,
) -> Bool {
  opaque
  match self {
    :shown(expected, state) => is_public(expected, account, customers, patterns)
      and any templates: Config {
        is_state_in(state, templates) and shares_no_secret(templates, customers, patterns)
      }
    :withheld(expected) => is_public(expected, account, customers, patterns)
    :secret(_) => true
  }
}

spec fn Outcome.shows_no_secret(self, customers: [Customer], patterns: Patterns) -> Bool {
  every finding, accounts in @entries {
    every account in accounts { finding.is_public_for(account, customers, patterns) }
  }
}

// Whether the finding lets the report show that text of the customer's, or of what it should have.
spec fn Finding.shows(self, text: Text, customer: Customer) -> Bool {
  opaque
  match self {
    :shown(expected, _) =>
      has_text(expected, text, customer.account) or expected.found_in(customer) == text
    :withheld(expected) => has_text(expected, text, customer.account)
    :secret(_) => false
  }
}

spec fn has_text(expected: Expectation, text: Text, account: Text) -> Bool {
  text == fill_text(expected.section, account)
    or text == fill_text(expected.key, account)
    or text == fill_text(expected.value, account)
}

spec fn Finding.shows_no_expected_secret(
  self,
  account: Text,
  expectations: [Expectation],
  customers: [Customer],
  patterns: Patterns,
) -> Bool {
  opaque
  any customer in customers {
    customer.account == account and every text: Text {
      if @shows(text, customer) {
        quotes_no_expected_secret(text, expectations, customers, patterns)
      }
    }
  }
}

spec fn Outcome.shows_no_expected_secret(
  self,
  expectations: [Expectation],
  customers: [Customer],
  patterns: Patterns,
) -> Bool {
  every finding, accounts in @entries {
    every account in accounts {
      finding.shows_no_expected_secret(account, expectations, customers, patterns)
    }
  }
}

fn finding_for(
  expected: Expectation,
  customer: Customer,
  outline: Outline,
  known: Secrets,
  planned: ExpectedSecrets,
) -> Finding {
  claim every customers: [Customer] {
    if known.cover(customers) and shares_no_secret(outline.templates, customers, known.patterns) {
      result.is_public_for(customer.account, customers, known.patterns)
    }
  }

  claim every text: Text {
    not result.shows(text, customer) or not planned.giveaways.occur_in(text)
  }

  line = expected.line().filled(customer.account)
  if holds_secret(expected, customer.account, known)
      or [expected.section, expected.key, expected.value].any(template => {
        planned.giveaways.are_revealed_by(fill_text(template, customer.account), customer.account)
      }) {
    return :secret(expected.number)
  }

  if expected.found_in(customer) is some(value)
      and planned.giveaways.are_revealed_by(value, customer.account) {
    return :withheld(expected)
  }

  match outline.shown_at(line.place, customer.settings) {
    some(state) => :shown(expected, state)
    none => :withheld(expected)
  }
}

fn Outcome.new(
  expected: Expectation,
  customers: [Customer],
  outlines: [Outline],
  known: Secrets,
  planned: ExpectedSecrets,
) -> Outcome {
  proved require known.cover(customers)
  proved require every outline in outlines {
    shares_no_secret(outline.templates, customers, known.patterns)
  }

  claim result.shows_no_secret(customers, known.patterns)
  claim every expectations: [Expectation] {
    if planned.cover(expectations, customers, known.patterns) {
      result.shows_no_expected_secret(expectations, customers, known.patterns)
    }
  }

  claim every account: Text {
    result.names(account) == differs(account, expected, customers)
  }

  is_secret = planned.marked.has(expected.number)
    or holds_secret(expected, anyone, known)
    or has_copy_as_written(expected, known, planned)
  var outcome = Outcome {}
  for i, customer in customers {
    invariant every account: Text {
      outcome.names(account) == differs(account, expected, customers[..i])
    }

    invariant every expectations: [Expectation] {
      if planned.cover(expectations, customers, known.patterns) {
        outcome.shows_no_expected_secret(expectations, customers, known.patterns)
      }
    }

    if expected.is_met_by(customer) { continue }
    finding: Finding = if is_secret {
      :secret(expected.number)
    } else {
      finding_for(expected, customer, outlines[i], known, planned)
    }

    prove every expectations: [Expectation] {
      if planned.cover(expectations, customers, known.patterns) {
        finding.shows_no_expected_secret(customer.account, expectations, customers, known.patterns)
      }
    }

    outcome.add(finding, customer.account)
  }

  outcome
}

// Returns an outcome for each expectation, in their order.
pub fn find(
  expectations: [Expectation],
  customers: [Customer],
  patterns: Patterns,
) -> List<Outcome> {
  // Everyone who differs from an expectation is named for it, and nobody else is.
  claim result.size == expectations.size
  claim every i, expected in expectations {
    every account: Text {
      result[i].names(account) == differs(account, expected, customers)
    }
  }

  claim every outcome in result { outcome.shows_no_secret(customers, patterns) }
  claim every outcome in result {
    outcome.shows_no_expected_secret(expectations, customers, patterns)
  }

  if expectations.is_empty() { return [] }
  known = Secrets(customers, patterns)
  redacted = public.parts_of(customers, patterns)
  outlines = outlining.recognize(redacted)
  planned = ExpectedSecrets(expectations, customers, patterns)
  expectations.map(expected => Outcome(expected, customers, outlines, known, planned))
}

pub fn accounts_in(outcomes: [Outcome]) -> Set<Text> {
  claim every account: Text {
    result.has(account) == any outcome in outcomes { outcome.names(account) }
  }

  var named = Set<Text>()
  for outcome in outcomes {
    for _, accounts in outcome.entries { named.extend(accounts) }
  }

  named
}
