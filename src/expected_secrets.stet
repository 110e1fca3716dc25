// Finds the secrets in expectations, by putting them into each customer's file. They may be new
// passwords, which no file has yet.
import ./blanks { fill_text }
import ./customer { Customer }
import ./expectation { Expectation }
import ./giveaways { Giveaways }
import ./marks { Marks, expects_secret }
import ./patterns { Patterns }

// The text doesn't contain a secret that's expected of any customer.
pub spec fn quotes_no_expected_secret(
  text: Str,
  expectations: [Expectation],
  customers: [Customer],
  patterns: Patterns,
) -> Bool {
  opaque
  every owner in customers {
    every expected in expectations {
      if expects_secret(expected, owner.account, patterns) {
        not text.contains(fill_text(expected.value, owner.account))
      }
    }
  }
}

pub type ExpectedSecrets {
  // The numbers of the expectations that any file marks, or would mark if it met them.
  pub readonly marked: Set<Int>,
  pub readonly giveaways: Giveaways,
}

pub spec fn ExpectedSecrets.cover(
  self,
  expectations: [Expectation],
  customers: [Customer],
  patterns: Patterns,
) -> Bool {
  every text: Text {
    @giveaways.occur_in(text) or quotes_no_expected_secret(text, expectations, customers, patterns)
  }
}

pub fn ExpectedSecrets.new(
  expectations: [Expectation],
  customers: [Customer],
  patterns: Patterns,
) -> ExpectedSecrets {
  claim result.cover(expectations, customers, patterns)

  files = customers.map(customer => Marks.in_expectations(customer, expectations, patterns))
  marked = expectations.filter(expected => {
    files.any(marks => marks.has_any_at(expected.line().place.filled(marks.account)))
  })

  ExpectedSecrets {
    marked: Set.of(marked.map(expected => expected.number)),
    giveaways: Giveaways(files),
  }
}
