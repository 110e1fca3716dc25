// Works out each customer's settings from the profiles and records in FACTORED.
import ./apparent
import ./audit { Audit }
import ./blanks { anyone }
import ./customer { Customer }
import ./edited { Fault, Profile }
import ./exceptions
import ./factoring { Record }
import ./listing { Listing }
import ./patterns { Patterns }

// It has the files that could be parsed, by their names, and a message for each mistake.
pub data Factored { profiles: Map<Text, Profile>, records: Map<Text, Record>, mistakes: List<Text> }

fn describe(folder: Str, name: Str, fault: Fault) -> Text {
  "{folder}/{name}.json:{fault.line}: {fault.mistake.message}"
}

pub spec fn Factored.has_every_profile(self) -> Bool {
  every _, record in @records {
    if record.profile is some(name) { @profiles.has(name) }
  }
}

pub fn Factored.parse(shared: Listing, own: Listing) -> Factored {
  // A record is never dropped, or left without its profile, in silence.
  claim if result.mistakes.is_empty() {
    result.has_every_profile()
      and own.unreadable.is_empty()
      and every account, _ in own.files { result.records.has(account) }
  }

  var mistakes = shared.unreadable.values() + own.unreadable.values()
  var profiles = Map<Text, Profile>()
  for name, contents in shared.files {
    invariant if mistakes.is_empty() {
      shared.unreadable.is_empty()
        and own.unreadable.is_empty()
        and every other, _ in shared.files { _rest.has(other) or profiles.has(other) }
    }

    profile = Profile.parse(contents) catch fault {
      mistakes.push(describe("profiles", name, fault))
      continue
    }

    mistakes.append(profile.brace_faults().map(fault => describe("profiles", name, fault)))
    profiles[name] = profile
  }

  var records = Map<Text, Record>()
  for account, contents in own.files {
    invariant if mistakes.is_empty() {
      shared.unreadable.is_empty()
        and own.unreadable.is_empty()
        and (every name, _ in shared.files { profiles.has(name) })
        and (every other, _ in own.files { _rest.has(other) or records.has(other) })
        and every _, other in records {
          if other.profile is some(name) { profiles.has(name) }
        }
    }

    record = edited.parse_record(contents) catch fault {
      mistakes.push(describe("customers", account, fault))
      continue
    }

    if record.profile is some(name)
        and not shared.files.has(name)
        and not shared.unreadable.has(name) {
      mistakes.push("customers/{account}.json: the profile that it names is missing")
    }

    records[account] = record
  }

  Factored { profiles, records, mistakes }
}

// The customer has exactly the profile that its record names, with the exceptions applied.
spec fn Factored.gives(self, customer: Customer) -> Bool {
  record = @records.get(customer.account) else return false
  customer.encoding == record.encoding and match record.profile {
    some(name) => @profiles.has(name)
      and if blanks.fill(@profiles[name].templates, customer.account) returns base {
        exceptions.give(base, record.exceptions, customer.settings)
      }
    none => exceptions.give(Map(), record.exceptions, customer.settings)
  }
}

pub spec fn Factored.gives_exactly(self, customers: [Customer]) -> Bool {
  opaque
  customers.size == @records.size and every i, customer in customers {
    customer.account == @records.key_at(i) and @gives(customer)
  }
}

// A profile that's missing or couldn't be parsed is among the mistakes. Its customers still have
// their exceptions, whose secrets may show that other profiles are faulty too.
fn Factored.customer(self, account: Text) -> Customer {
  claim result.account == account
  claim if @has_every_profile() { @gives(result) }

  record = @records[account]
  settings = if record.profile is some(name) and @profiles.get(name) is some(profile) {
    record.rebuild(account, profile.templates)
  } else {
    record.rebuild(account, Map())
  }

  Customer { account, settings, encoding: record.encoding }
}

pub fn Factored.customers(self) -> List<Customer> {
  claim if @has_every_profile() { @gives_exactly(result) }

  @records.keys().map(account => @customer(account))
}

// Returns a message for each line of a profile that has a secret.
pub fn Factored.shared_secrets(
  self,
  generated: [Customer],
  current: [Customer],
  patterns: Patterns,
) -> List<Text> {
  known = Audit(generated, current, patterns, account => @records[account].profile is not none)
  var mistakes = List<Text>()
  for name, profile in @profiles {
    members = @records.keys().filter(account => @records[account].profile == name)
    for (template, line) in profile.line_numbers {
      if known.refuses(template, members) {
        mistakes.push(describe("profiles", name, Fault { line, mistake: :secret }))
      }
    }
  }

  mistakes.dedup()
  mistakes
}

// Returns what else shows that a pattern isn't misspelled: the profiles, which may be unused, and
// each section's keys under each of its indented headers, where they may have been before
// factoring.
pub fn Factored.other_matches(self, generated: [Customer]) -> List<Customer> {
  var found = @profiles.map((_, profile) => blanks.fill(profile.templates, anyone))
  for customer in generated {
    for _, section in customer.settings {
      for header in section.values().flat_map(value => apparent.headers_in(value)) {
        found.push(Map.of_pairs([(copy header, copy section)]))
      }
    }
  }

  found.map(settings => Customer { account: anyone, settings })
}
