// Reduces the customers' files to shared profiles and a record of exceptions for each customer.
import json { Json }
import ./blanks
import ./config { Config }
import ./customer { Customer }
import ./deviations { Percent, default_percent }
import ./exceptions { Exceptions }
import ./ini { Encoding }
import ./outlining
import ./patterns { Patterns }
import ./profiles { Profile }
import ./public { shares_no_secret }
import ./redaction { Redacted }
import ./report
import ./unexpected { Outcome }

// All that's kept of one customer. No profile has secrets, so they're among the exceptions.
pub data Record { profile: Text?, encoding: Encoding = :utf8, exceptions: Exceptions = Map() }

pub Record is Json { is_saved = true }

// There's a record for each customer, in the customers' order.
pub data Factoring { profiles: List<Profile>, records: List<Record>, report: Text }

// Takes the templates of the record's profile, which are empty if it has none.
pub fn Record.rebuild(self, account: Str, templates: Config) -> Config {
  exceptions.apply(blanks.fill(templates, account), @exceptions)
}

spec fn Record.gives(self, customer: Customer, templates: Config) -> Bool {
  if @rebuild(customer.account, templates) returns settings { settings == customer.settings }
}

fn Record.new(customer: Customer, profile: Text?, templates: Config) -> Record {
  // The customer's sections, keys and values all survive, whatever the profile holds.
  claim result.rebuild(customer.account, templates) == customer.settings
  claim result.profile == profile and result.encoding == customer.encoding

  differences = exceptions.between(blanks.fill(templates, customer.account), customer.settings)
  Record { profile, encoding: customer.encoding, exceptions: differences }
}

// The profile that the record names is there, and the two give exactly the customer's settings.
pub spec fn Record.restores(self, customer: Customer, shared: [Profile]) -> Bool {
  opaque
  @encoding == customer.encoding and match @profile {
    some(name) => any profile in shared {
      profile.name == name and @gives(customer, profile.templates)
    }
    none => @gives(customer, Map())
  }
}

fn record_for(customer: Customer, position: Size, shared: [Profile]) -> Record {
  claim result.restores(customer, shared)

  match shared.first_where(profile => profile.members.has(position)) {
    some(profile) => Record(customer, profile.name, profile.templates)
    none => Record(customer, none, Map())
  }
}

// Returns the profiles and the report, which is all that others may see.
fn publish(customers: [Redacted], rare: Percent, outcomes: [Outcome]) -> (List<Profile>, Text)
    uses nothing {
  claim profiles.have_distinct_names(result.0)
  claim every profile in result.0 {
    every name, section in profile.templates {
      (any customer in customers { outlining.is_section_of(customer, name) })
        and every key, template in section {
          any customer in customers { outlining.is_template_of(customer, name, key, template) }
        }
    }
  }

  outlines = outlining.recognize(customers)
  usual = profiles.build(outlines)
  text = report.write(outlines, usual, rare, outcomes)
  (usual.map(profile => profile.without_marked(outlines)), text)
}

pub fn factor(
  customers: [Customer],
  patterns: Patterns = Patterns {},
  rare: Percent = default_percent,
  outcomes: [Outcome] = [],
) -> Factoring {
  claim result.records.size == customers.size

  // Every customer's settings survive, and no name could mean two profiles.
  claim every i, customer in customers { result.records[i].restores(customer, result.profiles) }
  claim profiles.have_distinct_names(result.profiles)

  // No profile has a setting that's marked as secret, or a copy of one.
  claim every profile in result.profiles {
    shares_no_secret(profile.templates, customers, patterns)
  }

  // The profiles and the report depend on nothing but what's left once the secrets are taken out,
  // and the outcomes of --expect.
  claim identical(
    (result.profiles, result.report),
    publish(redaction.redact(customers, patterns), rare, outcomes),
  )

  redacted = public.parts_of(customers, patterns)
  (shared, text) = publish(redacted, rare, outcomes)
  records = List.filled_by(customers.size, i => record_for(customers[i], i, shared))
  Factoring { profiles: shared, records, report: text }
}

// --expect changes no profile or record.
pub proof fn outcomes_change_only_the_report(
  customers: [Customer],
  patterns: Patterns,
  rare: Percent,
  outcomes: [Outcome],
) {
  claim if factor(customers, patterns, rare) returns plain {
    if factor(customers, patterns, rare, outcomes) returns factored {
      identical(factored.profiles, plain.profiles) and identical(factored.records, plain.records)
    }
  }
}
