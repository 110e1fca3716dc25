// Compares the generated files with the current ones. Real names and values decide what changed,
// and all that's shown of a change comes from outlines, which hold no secrets.
import printf
import ./apparent { Source }
import ./blanks { Outline }
import ./config { Config }
import ./customer { Customer }
import ./deviations { State }
import ./redaction
import ./report
import ./secrets { Patterns }

// Its texts are templates. The key is none if a section comes or goes.
data Change { section: Text, key: Text?, before: State, after: State }

// Each list is of accounts.
pub type Comparison {
  entries: Map<Change, List<Text>> = Map(),
  secrets_changed: List<Text> = [],
  added: List<Text> = [],
  without_record: List<Text> = [],
  unchanged: List<Text> = [],
}

fn state_at(settings: Config, place: Source) -> State {
  section = settings.get(place.0) else return :absent
  key = place.1 else return :present
  if section.get(key) is some(value) { :value(value) } else { :absent }
}

fn places_in(settings: Config) -> List<Source> {
  var places = List<Source>()
  for name, section in settings {
    places.push((name, none))
    for key, _ in section { places.push((name, key)) }
  }

  places
}

fn differences(before: Config, after: Config) -> List<Source> {
  places_in(before).filter(place => state_at(before, place) != state_at(after, place))
    + places_in(after).filter(place => state_at(before, place) is :absent)
}

// One of a customer's two files, and what may be shown of it.
data Side { settings: read Config, outline: read Outline }

// Returns none if there's a secret at that place.
fn Side.shown_at(self, place: Source) -> State? {
  if state_at(@settings, place) is :absent { return :absent }
  state_at(@outline.templates, try @outline.with_blanks(place))
}

// Returns none if either side has a secret there.
fn change_at(place: Source, before: Side, after: Side) -> Change? {
  (section, key) = try (after.outline.with_blanks(place) else before.outline.with_blanks(place))
  Change { section, key, before: try before.shown_at(place), after: try after.shown_at(place) }
}

fn Comparison.add(edit self, account: Text, before: Side, after: Side) {
  places = differences(before.settings, after.settings)
  shown = places.filter_map(place => change_at(place, before, after))
  if places.is_empty() { @unchanged.push(account) }
  if shown.size < places.size { @secrets_changed.push(account) }
  for change in shown { @entries.get_or_insert(change, []).push(account) }
}

pub fn compare(current: [Customer], generated: [Customer], patterns: Patterns) -> Comparison {
  // Either side may quote the other's secrets. Their blanks are found apart, or a customer's two
  // files would pass for two customers that agree on a text with its name in it.
  redacted = redaction.redact(current + generated, patterns)
  old_outlines = blanks.recognize(redacted[..current.size])
  new_outlines = blanks.recognize(redacted[current.size..])

  var comparison = Comparison {}
  for i, customer in generated {
    at = current.find_where(other => other.account == customer.account) else {
      comparison.added.push(customer.account)
      continue
    }

    before = Side { settings: current[at].settings, outline: old_outlines[at] }
    after = Side { settings: customer.settings, outline: new_outlines[i] }
    comparison.add(customer.account, before, after)
  }

  comparison.without_record = current
    .map(customer => copy customer.account)
    .filter(account => not generated.any(other => other.account == account))
  comparison
}

fn Change.line(self) -> Text {
  key = if @key is some(name) { " {name}" } else { "" }
  printf.replace_control_chars(
    "[{@section}]{key} was {report.describe(@before)}, and is now {report.describe(@after)}"
  )
}

fn listed(accounts: [Text]) -> Text { printf.replace_control_chars(accounts.sorted().join(", ")) }

fn line_for(title: Str, accounts: [Text]) -> Text {
  if accounts.is_empty() { "" } else { "{title}: {listed(accounts)}\n" }
}

pub fn Comparison.write(self) -> Text uses nothing {
  entries = @entries.map((change, accounts) => (accounts.size, change.line(), listed(accounts)))
  entries.sorted().map(((_, line, accounts)) => "  {accounts}\n    {line}\n").join("")
    + line_for("Secrets changed", @secrets_changed)
    + line_for("New", @added)
    + line_for("No record", @without_record)
    + "Unchanged: {@unchanged.size}\n"
}
