// The two jobs. Each reads its input, works out and checks its output, saves that, and then prints
// a summary.
import cli
import io
import ./changes
import ./config { line_count }
import ./customer { Customer }
import ./exceptions
import ./expectation
import ./factoring { Factoring }
import ./inputs { read_customers, read_factored }
import ./messages { Failure, print_summary, warn }
import ./options { Options, bad_expectation, check_expectations, check_patterns }
import ./output { Output }
import ./unexpected { Outcome }

pub fn save(checked: Output, folder: cli.File) {
  checked.save(folder.path()) catch e {
    fail Failure { cause: :write_failed, message: "couldn't create {folder}: {e}" }
  }
}

pub fn factor(options: Options) {
  claim if succeeds { Output.save returned _ }

  // If any other print is lost, the runtime ends the program or changes main's exit code.
  claim never uses Console except [io.write_stdout]

  // What's saved is the checked factoring of all of INPUT, with the secrets and expectations that
  // were asked for.
  claim before Output.save(saved, to) {
    to == options.output.path() and any read_customers(from) returned customers {
      from == options.input.path()
        and (every customer in customers { saved.was_reread(customer) })
        and any expectation.parse_all(texts) returned expectations {
          outcomes = unexpected.find(expectations, customers, options.patterns())
          texts == options.expected
            and saved.holds(
              customers,
              factoring.factor(customers, options.patterns(), options.rare, outcomes),
            )
        }
    }
  }

  expectations = expectation.parse_all(options.expected) catch e {
    fail bad_expectation(e.number, e.mistake.message)
  }

  customers = read_customers(options.input.path())
  check_patterns(options.patterns(), customers)
  check_expectations(expectations, customers)

  outcomes = unexpected.find(expectations, customers, options.patterns())
  factored = factoring.factor(customers, options.patterns(), options.rare, outcomes)
  checked = Output.factored(customers, factored) catch e {
    fail Failure {
      cause: :check_failed,
      message: "{e.account}.ini wasn't regenerated exactly, so nothing was written",
    }
  }

  save(checked, options.output)
  print_summary(
    "{summary_of(customers, factored, outcomes)}\nThe report is in {options.output}/report.txt.\n"
  )
}

fn summary_of(customers: [Customer], factored: Factoring, outcomes: [Outcome]) -> Text {
  before = customers.sum(customer => line_count(customer.settings))
  shared = factored.profiles.sum(profile => line_count(profile.templates))
  own = factored.records.sum(record => exceptions.count(record.exceptions))
  named = if outcomes.is_empty() {
    ""
  } else {
    "\nUnexpected: {unexpected.accounts_in(outcomes).size}"
  }

  """
    Customers:  {customers.size}, with {before.with_noun("line", "lines")}
    Profiles:   {factored.profiles.size}, with {shared.with_noun("line", "lines")}
    Exceptions: {own}, including secrets{named}
    Every file was regenerated and reread, and has its original settings.
    """
}

fn read_current(options: Options) -> List<Customer> {
  if options.current is some(folder) { read_customers(folder.path()) } else { [] }
}

// The mistakes are named even if the run has to stop because the current files are unreadable.
fn check_mistakes(mistakes: [Text], unreadable: Failure?) {
  claim succeeds == (mistakes.is_empty() and unreadable is none)

  for mistake in mistakes { warn(mistake) }
  if unreadable is some(failure) { fail failure }
  if mistakes.is_empty() { return }
  fail Failure {
    cause: :bad_input,
    message: "found {mistakes.size.with_noun("mistake", "mistakes")}, so nothing was written",
  }
}

// Returns the customers that FACTORED gives, and those of --current.
fn read_and_check(options: Options) -> (List<Customer>, List<Customer>) {
  claim if succeeds {
    any read_factored(from) returned factored {
      from == options.input.path()
        and factored.mistakes.is_empty()
        and factored.gives_exactly(result.0)
    }
  }

  factored = read_factored(options.input.path()) catch e {
    fail Failure { cause: :bad_input, message: "{e}" }
  }

  customers = factored.customers()
  var unreadable: Failure? = none
  current = read_current(options) catch failure {
    unreadable = failure
    []
  }

  mistakes = factored.mistakes + factored.shared_secrets(customers, current, options.patterns())
  check_mistakes(mistakes, unreadable)
  check_patterns(options.patterns(), customers + current + factored.other_matches(customers))
  (customers, current)
}

pub fn generate(options: Options) {
  claim if succeeds { Output.save returned _ }
  claim never uses Console except [io.write_stdout]

  // What's saved is a reread file for each record of a FACTORED that has no mistake.
  claim before Output.save(saved, to) {
    to == options.output.path() and any read_factored(from) returned factored {
      from == options.input.path()
        and factored.mistakes.is_empty()
        and any Output.generated(customers) returned _ {
          factored.gives_exactly(customers) and saved.is_generated_from(customers)
        }
    }
  }

  (customers, current) = read_and_check(options)
  checked = Output.generated(customers) catch e {
    names = e.accounts.sorted().map(account => "{account}.ini").join(", ")
    fail Failure {
      cause: :check_failed,
      message: "{names} wouldn't be reread exactly, so nothing was written",
    }
  }

  // Without this step, the claim on what's saved takes over a minute to prove.
  prove any Output.generated(given) returned _ {
    identical(given, customers) and checked.is_generated_from(given)
  }

  var text = "Generated and reread: {customers.size}\n"
  if options.current is not none {
    patterns = options.patterns().widened_for(customers + current)
    text.add(changes.compare(current, customers, patterns).write())
  }

  save(checked, options.output)
  print_summary(text)
}
