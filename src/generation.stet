// Works out each customer's settings from the profiles and records in FACTORED.
import ./apparent
import ./audit { Audit }
import ./blanks
import ./customer { Customer }
import ./edited { Fault, Profile }
import ./factoring { Record }
import ./listing { Listing }
import ./secrets { Patterns }

// It has the files that could be parsed, by their names, and a message for each mistake.
pub data Factored { profiles: Map<Text, Profile>, records: Map<Text, Record>, mistakes: List<Text> }

fn describe(folder: Str, name: Str, fault: Fault) -> Text {
  "{folder}/{name}.json:{fault.line}: {fault.mistake.message}"
}

pub fn Factored.parse(shared: Listing, own: Listing) -> Factored {
  var mistakes = shared.unreadable.values() + own.unreadable.values()
  var profiles = Map<Text, Profile>()
  for name, contents in shared.files {
    profile = Profile.parse(contents) catch fault {
      mistakes.push(describe("profiles", name, fault))
      continue
    }

    mistakes.append(profile.brace_faults().map(fault => describe("profiles", name, fault)))
    profiles[name] = profile
  }

  var records = Map<Text, Record>()
  for account, contents in own.files {
    record = edited.parse_record(contents) catch fault {
      mistakes.push(describe("customers", account, fault))
      continue
    }

    if record.profile is some(name)
        and not shared.files.has(name)
        and not shared.unreadable.has(name) {
      mistakes.push("customers/{account}.json: the profile that it names is missing")
    }

    records[account] = record
  }

  Factored { profiles, records, mistakes }
}

// A profile that's missing or couldn't be parsed is among the mistakes. Its customers still have
// their exceptions, whose secrets may show that other profiles are faulty too.
fn Factored.customer(self, account: Text, record: Record) -> Customer {
  settings = if record.profile is some(name) and @profiles.get(name) is some(profile) {
    record.rebuild(account, profile.templates)
  } else {
    record.rebuild(account, Map())
  }

  Customer { account, settings, encoding: record.encoding }
}

pub fn Factored.customers(self) -> List<Customer> {
  @records.map((account, record) => @customer(account, record))
}

// Returns a message for each line of a profile that has a secret.
pub fn Factored.shared_secrets(
  self,
  generated: [Customer],
  current: [Customer],
  patterns: Patterns,
) -> List<Text> {
  known = Audit(generated, current, patterns, account => @records[account].profile is not none)
  var mistakes = List<Text>()
  for name, profile in @profiles {
    members = @records.keys().filter(account => @records[account].profile == name)
    for (section, key), line in profile.lines {
      if known.refuses(
        audit.Line { section, key, value: profile.template_at(section, key) },
        members,
      ) {
        mistakes.push(describe("profiles", name, Fault { line, mistake: :secret }))
      }
    }
  }

  mistakes.dedup()
  mistakes
}

// Returns what else shows that a pattern isn't misspelled: the profiles, which may be unused, and
// each section's keys under each of its indented headers, where they may have been before
// factoring.
pub fn Factored.other_matches(self, generated: [Customer]) -> List<Customer> {
  var found = @profiles.map((_, profile) => blanks.fill(profile.templates, audit.anyone))
  for customer in generated {
    for _, section in customer.settings {
      for header in section.values().flat_map(value => apparent.headers_in(value)) {
        found.push(Map.of_pairs([(copy header, copy section)]))
      }
    }
  }

  found.map(settings => Customer { account: audit.anyone, settings })
}
