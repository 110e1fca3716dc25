// Takes the secrets out. Profiles and the report are made from what's left.
import ./config { Config, Section }
import ./customer { Customer }
import ./lines { Line, Place }
import ./marked_names { holds_requested, is_marked }
import ./patterns { Patterns }
import ./secrets { Reason, Secrets, is_secret, quotes_no_secret }
import ./words { has_secret_word }

// What may be shared or shown of a customer. Only this module can make one.
pub type Redacted {
  pub readonly account: Text,
  pub readonly settings: Config,

  // The unmarked sections and keys that were left out. This is private, since some of their names
  // hold secrets.
  omitted: Map<Place, Reason>,

  // How many unmarked settings were left out, including those of a section that can't be shown.
  pub readonly left_out: Int,
  patterns: Patterns,
}

// Returns the keys that may be shown, though their values were left out.
pub fn Redacted.withheld_keys(self) -> List<Place> {
  claim every place in result { @omitted.get(place) is some(:withheld | :requested) }

  @omitted.keys().filter(place => @omitted[place] is not :secret_in_name)
}

// Takes a name that another customer shows, which may be marked or have a copy of a secret once it
// has this account in it. A marked one counts even if the file lacks it, so that this doesn't tell
// who has a secret.
pub fn Redacted.may_hide(self, place: Place) -> Bool {
  claim if @omitted.has(place) or (place.key is none and has_secret_word(place.section)) { result }

  if @omitted.has(place) { return true }
  key = place.key else return has_secret_word(place.section)
  (place.section.contains(@account) or key.contains(@account))
    and is_marked(@patterns, place.section, key)
}

// Takes a line that some customer shows, and says whether --secret marks it for this one, or
// would if this one had it. Only an indented header or the account name can make that difference.
pub fn Redacted.forbids_sharing(self, line: Line) -> Bool {
  has_account = line.any_text(text => text.contains(@account))
  @omitted.get(line.place) is some(:requested) or (has_account and holds_requested(@patterns, line))
}

fn count_left_out(customer: Customer, kept: Config, known: Secrets) -> Int {
  var count = 0
  for name, section in customer.settings {
    for key, _ in section {
      if kept.get(name)?.get(key) is none and not known.include(customer.account, name, key) {
        count += 1
      }
    }
  }

  count
}

pub spec fn has_none_marked(settings: Config, owner: Customer, patterns: Patterns) -> Bool {
  every name, section in settings {
    every key, value in section { not is_secret(owner, patterns, name, key, value) }
  }
}

pub spec fn has_no_copies(settings: Config, customers: [Customer], patterns: Patterns) -> Bool {
  every name, section in settings {
    quotes_no_secret(name, customers, patterns) and every key, value in section {
      quotes_no_secret(key, customers, patterns) and quotes_no_secret(value, customers, patterns)
    }
  }
}

pub spec fn Redacted.is_part_of(self, customer: Customer) -> Bool {
  @account == customer.account and every name, section in @settings {
    customer.settings.has(name)
      and every key, value in section { customer.settings[name].get(key) == value }
  }
}

// It has exactly the customer's public sections and settings, and only the names of omitted ones.
pub spec fn Redacted.is_public_part(self, customer: Customer, known: Secrets) -> Bool {
  @account == customer.account
    and @patterns == known.patterns
    and (every name, _ in @settings { customer.settings.has(name) })
    and (every name, section in customer.settings {
      @settings.has(name) != known.hides_section(@account, name)
        and (not @settings.has(name)
          or is_public_section(@settings[name], @account, name, section, known))
    })
    and every place, reason in @omitted { is_omitted(place, reason, customer, known) }
}

// Each of the customer's names is shown, omitted or marked.
spec fn Redacted.accounts_for(self, customer: Customer) -> Bool {
  opaque
  every name, section in customer.settings {
    match @settings.get(name) {
      some(kept) => accounts_for_keys(kept, @omitted, name, section, @patterns)
      none => @omitted.has(Place { section: name }) or has_secret_word(name)
    }
  }
}

spec fn accounts_for_keys(
  kept: Section,
  omitted: Map<Place, Reason>,
  name: Text,
  whole: Section,
  patterns: Patterns,
) -> Bool {
  every key, _ in whole {
    kept.has(key) or omitted.has(Place { section: name, key }) or is_marked(patterns, name, key)
  }
}

spec fn is_public_section(
  kept: Section,
  account: Text,
  name: Text,
  whole: Section,
  known: Secrets,
) -> Bool {
  opaque
  (every key, value in kept { whole.get(key) == value }) and every key, value in whole {
    kept.has(key) == (known.verdict(account, name, key, value) is :public)
  }
}

// The customer has that line, whose name isn't marked, and it's left out for that reason. The keys
// of a hidden section aren't listed.
spec fn is_omitted(place: Place, reason: Reason, customer: Customer, known: Secrets) -> Bool {
  section = customer.settings.get(place.section) else return false
  if known.hides_section(customer.account, place.section) {
    place.key is none and reason is :secret_in_name and not has_secret_word(place.section)
  } else {
    is_omitted_key(place, reason, customer.account, section, known)
  }
}

spec fn is_omitted_key(
  place: Place,
  reason: Reason,
  account: Text,
  section: Section,
  known: Secrets,
) -> Bool {
  opaque
  place.key is some(key)
    and section.get(key) is some(value)
    and not is_marked(known.patterns, place.section, key)
    and known.verdict(account, place.section, key, value) == :omitted(reason)
}

fn redact_section(
  account: Text,
  name: Text,
  section: Section,
  known: Secrets,
  edit omitted: Map<Place, Reason>,
) -> Section {
  claim is_public_section(result, account, name, section, known)
  claim every key, value in result { known.are_absent_from(account, name, key, value) }
  claim every place, reason in omitted {
    (old omitted).get(place) == reason
      or (place.section == name and is_omitted_key(place, reason, account, section, known))
  }

  claim every place, _ in old omitted { omitted.has(place) }
  claim accounts_for_keys(result, omitted, name, section, known.patterns)

  var kept: Section = Map()
  for key, value in section {
    invariant every other, copied in kept {
      section.get(other) == copied and known.verdict(account, name, other, copied) is :public
    }

    match known.verdict(account, name, key, value) {
      :public => kept[key] = value
      :omitted(reason) => omitted[Place { section: name, key }] = reason
      :marked => {}
    }
  }

  kept
}

fn redact_one(customer: Customer, known: Secrets) -> Redacted {
  claim result.is_public_part(customer, known)
  claim result.accounts_for(customer)
  claim result.left_out == count_left_out(customer, result.settings, known)
  claim every name, section in result.settings {
    not known.occur_in(name)
      and every key, value in section { known.are_absent_from(customer.account, name, key, value) }
  }

  var settings: Config = Map(), omitted = Map<Place, Reason>()
  for name, section in customer.settings {
    invariant every place, reason in omitted { is_omitted(place, reason, customer, known) }
    invariant every other, kept in settings {
      customer.settings.get(other) is some(whole)
        and not known.hides_section(customer.account, other)
        and is_public_section(kept, customer.account, other, whole, known)
        and accounts_for_keys(kept, omitted, other, whole, known.patterns)
    }

    invariant every other, _ in customer.settings {
      _rest.has(other)
        or settings.has(other)
        or (known.hides_section(customer.account, other)
          and (omitted.has(Place { section: other }) or has_secret_word(other)))
    }

    if not known.hides_section(customer.account, name) {
      settings[name] = redact_section(customer.account, name, section, known, edit omitted)
    } else if not has_secret_word(name) {
      omitted[Place { section: name }] = :secret_in_name
    }
  }

  left_out = count_left_out(customer, settings, known)
  Redacted { account: customer.account, settings, omitted, left_out, patterns: known.patterns }
}

proof fn keeps_none_marked(part: Redacted, customer: Customer, known: Secrets) {
  require part.is_part_of(customer), known.include_all_of(customer)
  require every name, section in part.settings {
    every key, value in section { known.are_absent_from(customer.account, name, key, value) }
  }

  claim has_none_marked(part.settings, customer, known.patterns)
}

pub fn redact(customers: [Customer], patterns: Patterns = Patterns {}) -> List<Redacted> {
  claim result.size == customers.size
  claim every i, customer in customers {
    result[i].is_public_part(customer, Secrets(customers, patterns))
  }

  claim every i, customer in customers { result[i].is_part_of(customer) }

  // Nothing that a file has can pass for absent.
  claim every i, customer in customers { result[i].accounts_for(customer) }

  // The count can tell the report nothing else about a secret.
  claim every i, customer in customers {
    result[i].left_out == count_left_out(customer, result[i].settings, Secrets(customers, patterns))
  }

  // The omitted names don't tell it who has a marked section or key.
  claim every part in result {
    every place, _ in part.omitted {
      match place.key {
        some(key) => not is_marked(patterns, place.section, key)
        none => not has_secret_word(place.section)
      }
    }
  }

  // What's left has no marked setting, and no copy of anyone's.
  claim every i, customer in customers { has_none_marked(result[i].settings, customer, patterns) }
  claim every customer in result { has_no_copies(customer.settings, customers, patterns) }

  known = Secrets(customers, patterns)
  redacted = customers.map(customer => redact_one(customer, known))
  prove every i, customer in customers { redacted[i].is_part_of(customer) }
  prove every i, customer in customers {
    has_none_marked(redacted[i].settings, customer, patterns)
  } by {
    keeps_none_marked(redacted[i], customer, known)
  }

  redacted
}
