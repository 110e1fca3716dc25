// All customers' secrets, and which of a file's lines would give one away.
import ./apparent { Setting }
import ./customer { Customer }
import ./giveaways { Giveaways }
import ./lines { Location }
import ./marked_names { is_marked, is_requested }
import ./marks { Marks }
import ./patterns { Patterns }
import ./words { has_secret_word, is_distinctive }

// The setting is marked by its name, or by a reference in its owner's file.
pub spec fn is_secret(
  owner: Customer,
  patterns: Patterns,
  section: Text,
  key: Text,
  value: Text,
) -> Bool {
  opaque
  is_marked(patterns, section, key)
    or apparent.lists(Marks.in_file(owner, patterns).by_reference, section, key, value)
}

// The value of each secret setting is searched for, unless it could be anywhere by chance.
spec fn lists_secrets_of(giveaways: Giveaways, customer: Customer, patterns: Patterns) -> Bool {
  every name, section in customer.settings {
    every key, value in section {
      if is_secret(customer, patterns, name, key, value)
          and is_distinctive(value, customer.account) {
        giveaways.include(value)
      }
    }
  }
}

spec fn lists_references_of(
  referred: Set<Location>,
  customer: Customer,
  patterns: Patterns,
) -> Bool {
  every name, section in customer.settings {
    every key, value in section {
      if is_secret(customer, patterns, name, key, value) {
        is_marked(patterns, name, key) or referred.has(Location(customer.account, name, key))
      }
    }
  }
}

pub type Secrets {
  pub readonly patterns: Patterns,
  pub readonly giveaways: Giveaways,

  // The lines in which a person would see a marked setting.
  marked_lines: Set<Location>,

  // The keys that a marked value refers to.
  referred: Set<Location>,

  // The keys that --secret marks, perhaps only through an indented header above them.
  requested: Set<Location>,
}

// The text doesn't contain the value of anyone's marked setting. That leaves out other spellings,
// and values that could be anywhere by chance.
pub spec fn quotes_no_secret(text: Str, customers: [Customer], patterns: Patterns) -> Bool {
  opaque
  every owner in customers {
    every name, section in owner.settings {
      every key, value in section {
        if is_secret(owner, patterns, name, key, value) and is_distinctive(value, owner.account) {
          not text.contains(value)
        }
      }
    }
  }
}

pub spec fn Secrets.include_all_of(self, customer: Customer) -> Bool {
  lists_references_of(@referred, customer, @patterns)
}

pub spec fn Secrets.cover(self, customers: [Customer]) -> Bool {
  (every text: Text {
    @occur_in(text) or quotes_no_secret(text, customers, @patterns)
  }) and every customer in customers { @include_all_of(customer) }
}

fn marked_lines_in(marks: Marks) -> List<Location> {
  (marks.by_name + marks.by_reference).map(setting => Location {
    account: marks.account,
    place: setting.place,
  })
}

fn keys_of(settings: [Setting], account: Text) -> List<Location> {
  claim every section: Text, key: Text, value: Text {
    if apparent.lists(settings, section, key, value) { result.has(Location(account, section, key)) }
  }

  settings.map(setting => Location(account, setting.place.section, setting.key))
}

fn requested_keys_in(marks: Marks, patterns: Patterns) -> List<Location> {
  requested = marks.by_name.filter(setting => {
    setting.place.key == setting.key and is_requested(setting, patterns)
  })

  keys_of(requested, marks.account)
}

pub fn Secrets.new(customers: [Customer], patterns: Patterns) -> Secrets {
  claim result.patterns == patterns
  claim result.cover(customers)

  files = customers.map(customer => Marks.in_file(customer, patterns))
  var marked_lines = Set<Location>(), referred = Set<Location>(), requested = Set<Location>()
  for done, marks in files {
    invariant every i in 0..done { lists_references_of(referred, customers[i], patterns) }

    marked_lines.extend(marked_lines_in(marks))
    referred.extend(keys_of(marks.by_reference, marks.account))
    requested.extend(requested_keys_in(marks, patterns))
  }

  giveaways = Giveaways(files)
  prove every i, customer in customers { lists_secrets_of(giveaways, customer, patterns) } by {
    prove giveaways.cover(files[i])
  }

  Secrets { patterns, giveaways, marked_lines, referred, requested }
}

pub fn Secrets.include(self, account: Text, section: Text, key: Text) -> Bool {
  is_marked(@patterns, section, key) or @referred.has(Location(account, section, key))
}

pub spec fn Secrets.occur_in(self, text: Text) -> Bool { @giveaways.occur_in(text) }

pub spec fn Secrets.are_absent_from(
  self,
  account: Text,
  section: Text,
  key: Text,
  value: Text,
) -> Bool {
  opaque
  not is_marked(@patterns, section, key)
    and not @referred.has(Location(account, section, key))
    and not @occur_in(key)
    and not @occur_in(value)
}

// Nothing is shown of such a section, not even its name.
pub fn Secrets.hides_section(self, account: Text, name: Text) -> Bool {
  claim result or not @occur_in(name)

  has_secret_word(name)
    or @marked_lines.has(Location(account, name, none))
    or @giveaways.are_revealed_by(name, account)
}

// Why a line is left out, though its own name isn't marked.
pub type Reason =
  | secret_in_name  // So not even its name may be shown.
  | withheld        // Its value holds a secret, or a reference or an indented header marks it.
  | requested       // The same, where --secret names that header.

pub type Verdict = public | marked | omitted(Reason)

pub fn Secrets.verdict(self, account: Text, section: Text, key: Text, value: Text) -> Verdict {
  claim (result is :marked) == is_marked(@patterns, section, key)
  claim result is :marked | :omitted(:secret_in_name) or not @occur_in(key)
  claim if result is :public { @are_absent_from(account, section, key, value) }
  claim if result is :omitted(:withheld | :requested) {
    (result is :omitted(:requested)) == @requested.has(Location(account, section, key))
  }

  if is_marked(@patterns, section, key) { return :marked }
  if @giveaways.are_revealed_by(key, account) { return :omitted(:secret_in_name) }

  location = Location(account, section, key)
  is_withheld = @referred.has(location)
    or @marked_lines.has(location)
    or @giveaways.are_revealed_by(value, account)
  if not is_withheld { return :public }
  :omitted(if @requested.has(location) { :requested } else { :withheld })
}
