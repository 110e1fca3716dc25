// Compares the generated files with the current ones. Real names and values decide what changed,
// and all that's shown of a change comes from outlines, which hold no secrets.
import printf
import ./config { Config }
import ./customer { Customer }
import ./lines { Place, State, is_state_in, places_in, state_at }
import ./outlining { Outline }
import ./patterns { Patterns }
import ./public { shares_no_secret }
import ./wording { describe, label, listed }

// Its texts are templates.
data Change { place: Place, before: State, after: State }

// Each list is of accounts.
pub type Comparison {
  entries: Map<Change, List<Text>> = Map(),
  secrets_changed: List<Text> = [],
  added: List<Text> = [],
  without_record: List<Text> = [],
  unchanged: List<Text> = [],
}

proof fn same_states(before: Config, after: Config) {
  require every place: Place { state_at(before, place) == state_at(after, place) }
  claim before == after

  prove every name: Text { before.has(name) == after.has(name) } by {
    prove state_at(before, Place { section: name }) == state_at(after, Place { section: name })
  }

  prove every name: Text, key: Text {
    if before.has(name) { before[name].get(key) == after[name].get(key) }
  } by {
    prove state_at(before, Place { section: name, key })
      == state_at(after, Place { section: name, key })
  }
}

proof fn other_state(before: Config, after: Config, place: Place) {
  require state_at(before, place) != state_at(after, place)
  claim before != after
}

fn differences(before: Config, after: Config) -> List<Place> {
  claim every place: Place {
    result.has(place) == (state_at(before, place) != state_at(after, place))
  }

  claim result.is_empty() == (before == after) by {
    if result.is_empty() {
      same_states(before, after)
    } else {
      other_state(before, after, result[0])
    }
  }

  places_in(before).filter(place => state_at(before, place) != state_at(after, place))
    + places_in(after).filter(place => state_at(before, place) is :absent)
}

// One of a customer's two files, and what may be shown of it.
data Side { settings: read Config, outline: read Outline }

// Each of its texts is in one of those templates.
spec fn Change.comes_from(self, before: Config, after: Config) -> Bool {
  opaque
  (state_at(before, @place) is not :absent or state_at(after, @place) is not :absent)
    and is_state_in(@before, before)
    and is_state_in(@after, after)
}

// Returns none if either side has a secret there.
fn change_at(place: Place, before: Side, after: Side) -> Change? {
  claim if result is some(change) {
    change.comes_from(before.outline.templates, after.outline.templates)
  }

  blanked = try (after.outline.with_blanks(place) else before.outline.with_blanks(place))
  Change {
    place: blanked,
    before: try before.outline.shown_at(place, before.settings),
    after: try after.outline.shown_at(place, after.settings),
  }
}

spec fn Comparison.mentions(self, account: Text) -> Bool {
  @secrets_changed.has(account) or any _, accounts in @entries { accounts.has(account) }
}

fn Comparison.add_entry(edit self, change: Change, account: Text) {
  claim @entries.has(change) and @entries[change].has(account)

  @entries.get_or_insert(change, []).push(account)
}

fn Comparison.add(edit self, account: Text, before: Side, after: Side) {
  claim @unchanged.size
    == (old @unchanged).size + if before.settings == after.settings { 1 } else { 0 }
  claim before.settings == after.settings or @mentions(account)
  claim every other: Text {
    if (old self).mentions(other) { @mentions(other) }
  }

  claim every change, _ in @entries {
    (old @entries).has(change)
      or change.comes_from(before.outline.templates, after.outline.templates)
  }

  places = differences(before.settings, after.settings)
  shown = places.filter_map(place => change_at(place, before, after))
  if places.is_empty() { @unchanged.push(account) }
  if shown.size < places.size { @secrets_changed.push(account) }
  for done, change in shown {
    invariant done == 0 or @mentions(account)

    @add_entry(change, account)
  }
}

fn find_account(customers: [Customer], account: Text) -> Int? {
  claim match result {
    some(at) => customers.get(at)?.account == account
    none => every customer in customers { customer.account != account }
  }

  customers.find_where(customer => customer.account == account)
}

spec fn is_unchanged(customer: Customer, current: [Customer]) -> Bool {
  find_account(current, customer.account) is some(at)
    and current.get(at)?.settings == customer.settings
}

spec fn Comparison.accounts_for(self, customer: Customer, current: [Customer]) -> Bool {
  if find_account(current, customer.account) is none { return @added.has(customer.account) }
  is_unchanged(customer, current) or @mentions(customer.account)
}

// Either side may quote the other's secrets. Their blanks are found apart, or a customer's two
// files would pass for two customers that agree on a text with its name in it.
fn outlines_of(
  current: [Customer],
  generated: [Customer],
  patterns: Patterns,
) -> (List<Outline>, List<Outline>) {
  claim every outline in result.0 {
    shares_no_secret(outline.templates, current + generated, patterns)
  }

  claim every outline in result.1 {
    shares_no_secret(outline.templates, current + generated, patterns)
  }

  redacted = public.parts_of(current + generated, patterns)
  (outlining.recognize(redacted[..current.size]), outlining.recognize(redacted[current.size..]))
}

spec fn Change.is_public(self, customers: [Customer], patterns: Patterns) -> Bool {
  opaque
  any before: Config, after: Config {
    @comes_from(before, after)
      and shares_no_secret(before, customers, patterns)
      and shares_no_secret(after, customers, patterns)
  }
}

pub fn compare(current: [Customer], generated: [Customer], patterns: Patterns) -> Comparison {
  // Exactly those with the same sections, keys and values are unchanged, and all others are named.
  claim result.unchanged.size == generated.count(customer => is_unchanged(customer, current))
  claim every customer in generated { result.accounts_for(customer, current) }
  claim every customer in current {
    result.without_record.has(customer.account)
      == (find_account(generated, customer.account) is none)
  }

  // An entry shows only what a profile could share: no marked setting of any file, and no copy of
  // one.
  claim every change, _ in result.entries { change.is_public(current + generated, patterns) }

  (old_outlines, new_outlines) = outlines_of(current, generated, patterns)
  var comparison = Comparison {}
  for i, customer in generated {
    // Each customer so far is counted if it's unchanged, and otherwise named.
    invariant comparison.unchanged.size
      == generated[..i].count(other => is_unchanged(other, current))

    invariant every done in 0..i { comparison.accounts_for(generated[done], current) }

    at = find_account(current, customer.account) else {
      comparison.added.push(customer.account)
      continue
    }

    before = Side { settings: current[at].settings, outline: old_outlines[at] }
    after = Side { settings: customer.settings, outline: new_outlines[i] }
    comparison.add(customer.account, before, after)
  }

  comparison.without_record = current
    .map(customer => copy customer.account)
    .filter(account => find_account(generated, account) is none)
  comparison
}

fn Change.line(self) -> Text {
  printf.replace_control_chars(
    "{label(@place)} was {describe(@before)}, and is now {describe(@after)}"
  )
}

fn line_for(title: Str, accounts: [Text]) -> Text {
  if accounts.is_empty() { "" } else { "{title}: {listed(accounts)}\n" }
}

pub fn Comparison.write(self) -> Text uses nothing {
  entries = @entries.map((change, accounts) => (accounts.size, change.line(), listed(accounts)))
  entries.sorted().map(((_, line, accounts)) => "  {accounts}\n    {line}\n").join("")
    + line_for("Secrets changed", @secrets_changed)
    + line_for("New", @added)
    + line_for("No record", @without_record)
    + "Unchanged: {@unchanged.size}\n"
}
