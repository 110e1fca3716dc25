// Reduces the customers' files to shared profiles and a record of exceptions for each customer.
import json { Json }
import ./blanks
import ./config { Config }
import ./customer { Customer }
import ./deviations { Percent, default_percent }
import ./exceptions { Exceptions }
import ./ini { Encoding }
import ./profiles { Profile }
import ./report
import ./redaction { has_none_marked }

// All that's kept of one customer. No profile has secrets, so they're among the exceptions.
pub data Record { profile: Text?, encoding: Encoding, exceptions: Exceptions }

pub Record is Json { is_saved = true }

// There's a record for each customer, in the customers' order.
pub data Factoring { profiles: List<Profile>, records: List<Record>, report: Text }

// Takes the templates of the record's profile, which are empty if it has none.
pub fn Record.rebuild(self, account: Str, templates: Config) -> Config {
  exceptions.apply(blanks.fill(templates, account), @exceptions)
}

fn Record.new(customer: Customer, profile: Text?, templates: Config) -> Record {
  // The customer's sections, keys and values all survive, whatever the profile holds.
  claim result.rebuild(customer.account, templates) == customer.settings
  claim result.profile == profile

  differences = exceptions.between(blanks.fill(templates, customer.account), customer.settings)
  Record { profile, encoding: customer.encoding, exceptions: differences }
}

pub fn factor(
  customers: [Customer],
  secret_patterns: [Text],
  rare: Percent = default_percent,
) -> Factoring {
  claim result.records.size == customers.size

  // No profile has a setting that's marked as secret.
  claim every profile in result.profiles { has_none_marked(profile.templates, secret_patterns) }

  outlines = blanks.recognize(redaction.redact(customers, secret_patterns))
  shared = profiles.build(outlines)
  var records = List<Record>()
  for i, customer in customers {
    records.push(match shared.first_where(each => each.members.has(i)) {
      some(profile) => Record(customer, profile.name, profile.templates)
      none => Record(customer, none, Map())
    })
  }

  Factoring { profiles: shared, records, report: report.write(outlines, shared, rare) }
}
