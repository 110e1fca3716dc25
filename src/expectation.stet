// A setting that every customer should have, as --expect gives it.
import ./blanks { fill_text }
import ./customer { Customer }
import ./lines { Line }

// Its texts are templates. They may hold a secret, so it's known by its number, which counts the
// --expect options from 1.
pub data Expectation { number: Int, section: Text, key: Text, value: Text }

pub table Mistake | message: Str {
  bad_form        | "isn't SECTION:KEY=VALUE, in which only VALUE may be empty"
  stray_brace     | `has a lone brace, or a blank other than {account}`
}

pub data Malformed { number: Int, mistake: Mistake }

spec fn Expectation.is_written_as(self, text: Str) -> Bool { text == "{@section}:{@key}={@value}" }

fn Expectation.parse(number: Int, text: Str) -> Expectation {
  claim if succeeds { result.number == number and result.is_written_as(text) }

  bad_form = Malformed { number, mistake: :bad_form }
  (names, some(value)) = text.cut('=') else fail bad_form
  (section, some(key)) = names.cut_last(':') else fail bad_form
  if section.is_empty() or key.is_empty() { fail bad_form }
  if [section, key, value].any(part => blanks.find_stray_brace(part) is not none) {
    fail Malformed { number, mistake: :stray_brace }
  }

  Expectation { number, section, key, value }
}

// An exact repeat counts once.
pub fn parse_all(texts: [Text]) -> List<Expectation> {
  // None is lost, and none is made up.
  claim if succeeds {
    every text in texts {
      any expected in result { expected.is_written_as(text) }
    }
  }

  claim if succeeds {
    every expected in result {
      texts.get(expected.number - 1) is some(text) and expected.is_written_as(text)
    }
  }

  var parsed = List<Expectation>()
  for at, text in texts {
    if not texts[..at].has(text) { parsed.push(Expectation.parse(at + 1, text)) }
  }

  parsed
}

pub fn Expectation.line(self) -> Line { Line.setting(@section, @key, @value) }

// Returns the customer's real value, or none if the key or its section is absent.
pub fn Expectation.found_in(self, customer: Customer) -> Text? {
  section = try customer.settings.get(fill_text(@section, customer.account))
  section.get(fill_text(@key, customer.account))
}

pub spec fn has_setting(customer: Customer, expected: Expectation) -> Bool {
  any name, section in customer.settings {
    name == fill_text(expected.section, customer.account) and any key, value in section {
      key == fill_text(expected.key, customer.account)
        and value == fill_text(expected.value, customer.account)
    }
  }
}

pub fn Expectation.is_met_by(self, customer: Customer) -> Bool {
  claim result == has_setting(customer, self)

  @found_in(customer) == fill_text(@value, customer.account)
}
