// Decides what the report may show of an expectation that a customer doesn't meet.
import ./blanks { anyone, fill_text }
import ./config { Config }
import ./customer { Customer }
import ./expectation { Expectation }
import ./giveaways { Giveaways }
import ./lines { Line, State, is_state_in }
import ./marked_names { holds_marked, is_marked }
import ./marks { Marks, expects_secret }
import ./outlining { Outline }
import ./patterns { Patterns }
import ./public { shares_no_secret }
import ./secrets { Secrets, quotes_no_secret }

pub type Disclosure =
  | shown(Expectation, State)
  | withheld(Expectation)  // The customer's value contains a secret.
  | secret(Int)            // Only the expectation's number may be shown.

// With that account's name filled in, it isn't marked and has no copy of anyone's secret.
spec fn is_public(
  expected: Expectation,
  account: Text,
  customers: [Customer],
  patterns: Patterns,
) -> Bool {
  opaque
  (section, key) = (fill_text(expected.section, account), fill_text(expected.key, account))
  not is_marked(patterns, section, key)
    and quotes_no_secret(section, customers, patterns)
    and quotes_no_secret(key, customers, patterns)
    and quotes_no_secret(fill_text(expected.value, account), customers, patterns)
}

pub spec fn Disclosure.is_public_for(
  self,
  account: Text,
  customers: [Customer],
  patterns: Patterns,
) -> Bool {
  opaque
  match self {
    :shown(expected, state) => is_public(expected, account, customers, patterns)
      and any templates: Config {
        is_state_in(state, templates) and shares_no_secret(templates, customers, patterns)
      }
    :withheld(expected) => is_public(expected, account, customers, patterns)
    :secret(_) => true
  }
}

// The text doesn't contain a secret that's expected of any customer.
spec fn quotes_no_expected_secret(
  text: Str,
  expectations: [Expectation],
  customers: [Customer],
  patterns: Patterns,
) -> Bool {
  opaque
  every owner in customers {
    every expected in expectations {
      if expects_secret(expected, owner.account, patterns) {
        not text.contains(fill_text(expected.value, owner.account))
      }
    }
  }
}

// Whether the disclosure lets the report show that text of the customer's, or of what it should
// have.
spec fn Disclosure.shows(self, text: Text, customer: Customer) -> Bool {
  opaque
  match self {
    :shown(expected, _) =>
      has_text(expected, text, customer.account) or expected.found_in(customer) == text
    :withheld(expected) => has_text(expected, text, customer.account)
    :secret(_) => false
  }
}

spec fn has_text(expected: Expectation, text: Text, account: Text) -> Bool {
  text == fill_text(expected.section, account)
    or text == fill_text(expected.key, account)
    or text == fill_text(expected.value, account)
}

pub spec fn Disclosure.shows_no_expected_secret(
  self,
  account: Text,
  expectations: [Expectation],
  customers: [Customer],
  patterns: Patterns,
) -> Bool {
  opaque
  any customer in customers {
    customer.account == account and every text: Text {
      if @shows(text, customer) {
        quotes_no_expected_secret(text, expectations, customers, patterns)
      }
    }
  }
}

// The secrets that an entry could give away. Those in the expectations may be new passwords, which
// no file has yet.
pub type Screen {
  in_files: Secrets,
  in_expectations: Giveaways,

  // The numbers of the expectations that are secret whoever the customer is.
  hidden_from_all: Set<Int> = Set(),
}

pub spec fn Screen.covers(
  self,
  expectations: [Expectation],
  customers: [Customer],
  patterns: Patterns,
) -> Bool {
  opaque
  @in_files.patterns == patterns and @in_files.cover(customers) and every text: Text {
    @in_expectations.occur_in(text)
      or quotes_no_expected_secret(text, expectations, customers, patterns)
  }
}

pub fn Screen.new(
  expectations: [Expectation],
  customers: [Customer],
  patterns: Patterns,
) -> Screen {
  claim result.covers(expectations, customers, patterns)

  files = customers.map(customer => Marks.in_expectations(customer, expectations, patterns))
  var screen = Screen { in_files: Secrets(customers, patterns), in_expectations: Giveaways(files) }
  hidden = expectations.filter(expected => screen.hides_from_all(expected.line(), files))
  screen.hidden_from_all = Set.of(hidden.map(expected => expected.number))
  screen
}

fn Screen.finds_copy_in(self, line: Line, account: Str) -> Bool {
  @in_files.giveaways.are_in(line, account) or @in_expectations.are_in(line, account)
}

// An entry shows a setting together with its section's name.
fn Screen.finds_mark_in(self, line: Line) -> Bool {
  claim result
    or not (line.place.key is some(key) and is_marked(@in_files.patterns, line.place.section, key))

  holds_marked(@in_files.patterns, Line.header(line.place.section))
    or holds_marked(@in_files.patterns, line)
}

// One customer's entry mustn't show what another's hides. So this holds if any file would mark the
// expectation, or if it would be hidden in a file whatever the account's name.
fn Screen.hides_from_all(self, template: Line, files: [Marks]) -> Bool {
  for_anyone = template.filled(anyone)

  // A secret with two braces in a row may have been pasted in without doubling them.
  as_written = template.replace(blanks.blank, anyone)
  files.any(marks => marks.has_any_at(template.place.filled(marks.account)))
    or @finds_mark_in(for_anyone)
    or @in_files.giveaways.are_in(for_anyone, anyone)
    or @finds_copy_in(as_written, anyone)
}

pub fn Screen.disclose(
  self,
  expected: Expectation,
  customer: Customer,
  outline: Outline,
) -> Disclosure {
  claim every expectations: [Expectation], customers: [Customer], patterns: Patterns {
    if @covers(expectations, customers, patterns)
        and shares_no_secret(outline.templates, customers, patterns) {
      result.is_public_for(customer.account, customers, patterns)
    }
  }

  claim every expectations: [Expectation], customers: [Customer], patterns: Patterns, text: Text {
    if @covers(expectations, customers, patterns) and result.shows(text, customer) {
      quotes_no_expected_secret(text, expectations, customers, patterns)
    }
  }

  line = expected.line().filled(customer.account)
  if @hidden_from_all.has(expected.number)
      or @finds_mark_in(line)
      or @finds_copy_in(line, customer.account) {
    return :secret(expected.number)
  }

  // The outline has none of the files' secrets, but it may have an expectation's.
  state = outline.shown_at(line.place, customer.settings) else return :withheld(expected)
  has_copy = expected.found_in(customer) is some(value)
    and @in_expectations.are_revealed_by(value, customer.account)
  if has_copy { :withheld(expected) } else { :shown(expected, state) }
}
