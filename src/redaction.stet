// Takes the secrets out. Profiles and the report are made from what's left.
import ./config { Config, Section }
import ./customer { Customer }
import ./lines { Line, Location, Place, places_in }
import ./marked_names { holds_requested, is_marked }
import ./patterns { Patterns }
import ./secrets { Secrets, is_secret, quotes_no_secret }
import ./words { has_secret_word }

// What may be shared or shown of a customer. Only this module can make one.
pub type Redacted {
  pub readonly account: Text,
  pub readonly settings: Config,

  // The sections and keys of settings whose names aren't marked, but that were left out for
  // containing a secret, or because a secret refers to them.
  pub readonly withheld: Set<(Text, Text)>,

  // Those of them that --secret marks, through an indented header.
  requested: List<(Text, Text)>,

  // The unmarked sections and keys that were left out. Their names may hold secrets, so only
  // `may_hide` reads them.
  hidden_names: Set<Place>,

  // This also counts those whose key or section can't be shown.
  pub readonly left_out: Int,
  patterns: Patterns,
}

// Takes a name that another customer shows, which may be marked or have a copy of a secret once it
// has this account in it. A marked one counts even if the file lacks it, so that this doesn't tell
// who has a secret.
pub fn Redacted.may_hide(self, place: Place) -> Bool {
  if @hidden_names.has(place) { return true }
  key = place.key else return has_secret_word(place.section)
  (place.section.contains(@account) or key.contains(@account))
    and is_marked(@patterns, place.section, key)
}

// Takes a line that some customer shows, and says whether --secret marks it for this one, or
// would if this one had it. Only an indented header or the account name can make that difference.
pub fn Redacted.forbids_sharing(self, line: Line) -> Bool {
  has_account = line.any_text(text => text.contains(@account))
  (line.place.key is some(key) and @requested.has((line.place.section, key)))
    or (has_account and holds_requested(@patterns, line))
}

fn requested_among(
  withheld: Set<(Text, Text)>,
  account: Text,
  known: Secrets,
) -> List<(Text, Text)> {
  withheld.keys().filter(((section, key)) => known.requested.has(Location(account, section, key)))
}

fn hidden_names_in(whole: Config, kept: Config, patterns: Patterns) -> Set<Place> {
  // These don't tell the report who has a marked section or key.
  claim every place in result {
    match place.key {
      some(key) => not is_marked(patterns, place.section, key)
      none => not has_secret_word(place.section)
    }
  }

  Set.of(places_in(whole).filter(place => is_hidden_name(place, kept, patterns)))
}

fn is_hidden_name(place: Place, kept: Config, patterns: Patterns) -> Bool {
  key = place.key else return not kept.has(place.section) and not has_secret_word(place.section)
  kept.get(place.section) is some(shown)
    and not shown.has(key)
    and not is_marked(patterns, place.section, key)
}

fn count_left_out(customer: Customer, kept: Config, known: Secrets) -> Int {
  var count = 0
  for name, section in customer.settings {
    for key, _ in section {
      if kept.get(name)?.get(key) is none and not known.include(customer.account, name, key) {
        count += 1
      }
    }
  }

  count
}

pub spec fn has_none_marked(settings: Config, owner: Customer, patterns: Patterns) -> Bool {
  every name, section in settings {
    every key, value in section { not is_secret(owner, patterns, name, key, value) }
  }
}

pub spec fn has_no_copies(settings: Config, customers: [Customer], patterns: Patterns) -> Bool {
  every name, section in settings {
    quotes_no_secret(name, customers, patterns) and every key, value in section {
      quotes_no_secret(key, customers, patterns) and quotes_no_secret(value, customers, patterns)
    }
  }
}

pub spec fn Redacted.is_part_of(self, customer: Customer) -> Bool {
  @account == customer.account and every name, section in @settings {
    customer.settings.has(name)
      and every key, value in section { customer.settings[name].get(key) == value }
  }
}

// It has exactly the customer's public sections and settings, and only the keys of withheld ones.
pub spec fn Redacted.is_public_part(self, customer: Customer, known: Secrets) -> Bool {
  @account == customer.account
    and @patterns == known.patterns
    and @requested == requested_among(@withheld, @account, known)
    and (every name, _ in @settings { customer.settings.has(name) })
    and (every name, section in customer.settings {
      @settings.has(name) != known.hides_section(@account, name)
        and (not @settings.has(name)
          or is_public_section(@settings[name], @account, name, section, known))
    })
    and every place in @withheld {
      @settings.has(place.0)
        and customer.settings.get(place.0) is some(section)
        and is_withheld(place, @account, section, known)
    }
}

// Each of the customer's names is shown, or else isn't compared. No customer shows a marked key.
spec fn Redacted.accounts_for(self, customer: Customer) -> Bool {
  opaque
  every name, section in customer.settings {
    match @settings.get(name) {
      some(kept) => every key, _ in section {
        kept.has(key) or @may_hide(Place { section: name, key }) or is_marked(@patterns, name, key)
      }
      none => @may_hide(Place { section: name })
    }
  }
}

spec fn is_public_section(
  kept: Section,
  account: Text,
  name: Text,
  whole: Section,
  known: Secrets,
) -> Bool {
  opaque
  (every key, value in kept { whole.get(key) == value }) and every key, value in whole {
    kept.has(key) == (known.verdict(account, name, key, value) is :public)
  }
}

spec fn is_withheld(place: (Text, Text), account: Text, section: Section, known: Secrets) -> Bool {
  section.get(place.1) is some(value)
    and known.verdict(account, place.0, place.1, value) is :withheld
}

fn redact_section(
  account: Text,
  name: Text,
  section: Section,
  known: Secrets,
  edit withheld: Set<(Text, Text)>,
) -> Section {
  claim is_public_section(result, account, name, section, known)
  claim every key, value in result { known.are_absent_from(account, name, key, value) }
  claim every place in withheld {
    (old withheld).has(place) or (place.0 == name and is_withheld(place, account, section, known))
  }

  var kept: Section = Map()
  for key, value in section {
    invariant every other, copied in kept {
      section.get(other) == copied and known.verdict(account, name, other, copied) is :public
    }

    match known.verdict(account, name, key, value) {
      :public => kept[key] = value
      :withheld => withheld.add((name, key))
      :secret => {}
    }
  }

  kept
}

fn redact_one(customer: Customer, known: Secrets) -> Redacted {
  claim result.is_public_part(customer, known)
  claim result.accounts_for(customer)
  claim result.hidden_names == hidden_names_in(customer.settings, result.settings, known.patterns)
  claim result.left_out == count_left_out(customer, result.settings, known)
  claim every name, section in result.settings {
    not known.occur_in(name)
      and every key, value in section { known.are_absent_from(customer.account, name, key, value) }
  }

  var settings: Config = Map(), withheld = Set<(Text, Text)>()
  for name, section in customer.settings {
    if known.hides_section(customer.account, name) { continue }
    settings[name] = redact_section(customer.account, name, section, known, edit withheld)
  }

  left_out = count_left_out(customer, settings, known)
  requested = requested_among(withheld, customer.account, known)
  Redacted {
    account: customer.account,
    settings,
    withheld,
    requested,
    hidden_names: hidden_names_in(customer.settings, settings, known.patterns),
    left_out,
    patterns: known.patterns,
  }
}

proof fn keeps_none_marked(part: Redacted, customer: Customer, known: Secrets) {
  require part.is_part_of(customer), known.include_all_of(customer)
  require every name, section in part.settings {
    every key, value in section { known.are_absent_from(customer.account, name, key, value) }
  }

  claim has_none_marked(part.settings, customer, known.patterns)
}

pub fn redact(customers: [Customer], patterns: Patterns = Patterns {}) -> List<Redacted> {
  claim result.size == customers.size
  claim every i, customer in customers {
    result[i].is_public_part(customer, Secrets(customers, patterns))
  }

  claim every i, customer in customers { result[i].is_part_of(customer) }

  // Nothing that a file has can pass for absent.
  claim every i, customer in customers { result[i].accounts_for(customer) }

  // The count can tell the report nothing else about a secret.
  claim every i, customer in customers {
    result[i].left_out == count_left_out(customer, result[i].settings, Secrets(customers, patterns))
  }

  // Nor can the hidden names.
  claim every i, customer in customers {
    result[i].hidden_names == hidden_names_in(customer.settings, result[i].settings, patterns)
  }

  // What's left has no marked setting, and no copy of anyone's.
  claim every i, customer in customers { has_none_marked(result[i].settings, customer, patterns) }
  claim every customer in result { has_no_copies(customer.settings, customers, patterns) }

  known = Secrets(customers, patterns)
  redacted = customers.map(customer => redact_one(customer, known))
  prove every i, customer in customers { redacted[i].is_part_of(customer) }
  prove every i, customer in customers {
    has_none_marked(redacted[i].settings, customer, patterns)
  } by {
    keeps_none_marked(redacted[i], customer, known)
  }

  redacted
}
