// Finds who differs from each expectation. Real names and values decide that, secrets included, and
// a disclosure keeps only what may be shown.
import ./customer { Customer }
import ./disclosure { Disclosure, Screen }
import ./expectation { Expectation, has_setting }
import ./outlining { Outline }
import ./patterns { Patterns }
import ./public { shares_no_secret }

// The accounts that differ from one expectation. Only this module can make one.
pub type Outcome { pub readonly entries: Map<Disclosure, List<Text>> = Map() }

spec fn Outcome.names(self, account: Text) -> Bool {
  any _, accounts in @entries { accounts.has(account) }
}

fn Outcome.add(edit self, disclosure: Disclosure, account: Text) {
  claim @entries.has(disclosure) and @entries[disclosure].has(account)
  claim every other: Text {
    @names(other) == (other == account or (old self).names(other))
  }

  @entries.get_or_insert(disclosure, []).push(account)
}

spec fn differs(account: Text, expected: Expectation, customers: [Customer]) -> Bool {
  any customer in customers {
    customer.account == account and not has_setting(customer, expected)
  }
}

spec fn Outcome.shows_no_secret(self, customers: [Customer], patterns: Patterns) -> Bool {
  every disclosure, accounts in @entries {
    every account in accounts { disclosure.is_public_for(account, customers, patterns) }
  }
}

spec fn Outcome.shows_no_expected_secret(
  self,
  expectations: [Expectation],
  customers: [Customer],
  patterns: Patterns,
) -> Bool {
  every disclosure, accounts in @entries {
    every account in accounts {
      disclosure.shows_no_expected_secret(account, expectations, customers, patterns)
    }
  }
}

spec fn are_public(outlines: [Outline], customers: [Customer], patterns: Patterns) -> Bool {
  opaque
  every outline in outlines { shares_no_secret(outline.templates, customers, patterns) }
}

fn Outcome.new(
  expected: Expectation,
  customers: [Customer],
  outlines: [Outline],
  screen: Screen,
) -> Outcome {
  claim every account: Text {
    result.names(account) == differs(account, expected, customers)
  }

  claim every expectations: [Expectation], patterns: Patterns {
    if screen.covers(expectations, customers, patterns)
        and are_public(outlines, customers, patterns) {
      result.shows_no_secret(customers, patterns)
        and result.shows_no_expected_secret(expectations, customers, patterns)
    }
  }

  var outcome = Outcome {}
  for i, customer in customers {
    invariant every account: Text {
      outcome.names(account) == differs(account, expected, customers[..i])
    }

    invariant every expectations: [Expectation], patterns: Patterns {
      if screen.covers(expectations, customers, patterns)
          and are_public(outlines, customers, patterns) {
        outcome.shows_no_secret(customers, patterns)
          and outcome.shows_no_expected_secret(expectations, customers, patterns)
      }
    }

    if expected.is_met_by(customer) { continue }
    disclosure = screen.disclose(expected, customer, outlines[i])
    prove every expectations: [Expectation], patterns: Patterns {
      if screen.covers(expectations, customers, patterns) {
        disclosure.shows_no_expected_secret(customer.account, expectations, customers, patterns)
      }
    }

    outcome.add(disclosure, customer.account)
  }

  outcome
}

// Returns an outcome for each expectation, in their order.
pub fn find(
  expectations: [Expectation],
  customers: [Customer],
  patterns: Patterns,
) -> List<Outcome> {
  // Everyone who differs from an expectation is named for it, and nobody else is.
  claim result.size == expectations.size
  claim every i, expected in expectations {
    every account: Text {
      result[i].names(account) == differs(account, expected, customers)
    }
  }

  claim every outcome in result { outcome.shows_no_secret(customers, patterns) }
  claim every outcome in result {
    outcome.shows_no_expected_secret(expectations, customers, patterns)
  }

  if expectations.is_empty() { return [] }
  redacted = public.parts_of(customers, patterns)
  outlines = outlining.recognize(redacted)
  screen = Screen(expectations, customers, patterns)
  prove are_public(outlines, customers, patterns)
  expectations.map(expected => Outcome(expected, customers, outlines, screen))
}

pub fn accounts_in(outcomes: [Outcome]) -> Set<Text> {
  claim every account: Text {
    result.has(account) == any outcome in outcomes { outcome.names(account) }
  }

  var named = Set<Text>()
  for outcome in outcomes {
    for _, accounts in outcome.entries { named.extend(accounts) }
  }

  named
}
