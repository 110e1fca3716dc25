// inifactor INPUT OUTPUT
// inifactor --generate FACTORED OUTPUT [--current FOLDER]
//
// Reduces a folder of customers' INI files to shared profiles and lists of exceptions, and
// generates the files again once those have been edited.
import cli
import io
import ./changes
import ./config { line_count }
import ./customer { Customer }
import ./deviations { Percent, default_percent }
import ./exceptions
import ./expectation { Expectation }
import ./factoring { Factoring }
import ./generation { Factored }
import ./ini { Ini }
import ./listing { Listing }
import ./output { Output }
import ./patterns { Patterns, are_written_as }
import ./unexpected { Outcome }

// The only way in which this program changes any file is by saving a checked Output.
claim never uses files except [files.read, Output.save]
claim never uses Output.save except [save]
claim never uses save except [run, generate]

// Reduces customers' INI files to shared profiles and lists of exceptions.
data Options {
  // a folder with an ACCOUNT.ini for each customer, or with --generate an earlier result
  input: cli.File,
  output: cli.File,  // a new folder for the result
  generate: Bool,  // write each ACCOUNT.ini from INPUT's profiles and customers
  current: cli.File?,  // with --generate, show what changes from the files in this folder
  secret: List<Text>,  // also treat KEY or SECTION:KEY as secret, with * and ? as wildcards
  harmless: List<Text>,  // keep the built-in words from marking KEY or SECTION:KEY as secret
  rare: Percent = default_percent,  // report values that at most this much of a group has
  expected: List<Text>,  // report who differs from SECTION:KEY=VALUE, written as in a profile
}
  where generate or current is none, "--current needs --generate",
    not generate or expected.is_empty(), "--expect can't be used with --generate"

Options is cli.Cli {
  input as "INPUT",
  output as "OUTPUT",
  current as "--current FOLDER",
  secret as "--secret PATTERN",
  harmless as "--harmless PATTERN",
  rare as "--rare PERCENT",
  expected as "--expect SETTING"
}

fn Options.patterns(self) -> Patterns {
  // The claim on `run` calls this too, so it wouldn't notice if a pattern were dropped here.
  claim are_written_as(result.secret, @secret) and are_written_as(result.harmless, @harmless)

  Patterns(@secret, @harmless)
}

table Cause     | exit_code: u8 {
  bad_input     | 1
  bad_arguments | 2
  write_failed  | 3
  check_failed  | 4
}

type Failure { cause: Cause, message: Text }

fn path_in(folder: Path, name: Str) -> Path { "{folder}/{name}" }

spec fn is_customer_file(name: Str) -> Bool { name.size > 4 and name.ends_with(".ini") }

fn account_of(name: Str) -> Str? {
  claim (result is not none) == is_customer_file(name)
  claim if result is some(account) { name == "{account}.ini" }

  account = try name.strip_suffix(".ini")
  if account.is_empty() { none } else { account }
}

// The customer has the file's name, and the settings that configparser found in its bytes.
spec fn was_read(customer: Customer, folder: Path, name: Text) -> Bool {
  name == "{customer.account}.ini" and any io.read(path, _) returned contents {
    path == path_in(folder, name)
      and any Ini.parse(parsed, _) returned settings {
        parsed == contents and identical(settings, customer.settings)
      }
  }
}

fn read_customer(folder: Path, name: Text, account: Str) -> Customer {
  proved require name == "{account}.ini"
  claim if succeeds { was_read(result, folder, name) }

  Customer.parse(account, io.read(path_in(folder, name)))
}

// Names every file that can't be read before it fails, so that they can all be mended at once.
fn read_customers(folder: Path) -> List<Customer> {
  // No ACCOUNT.ini is left out.
  claim if succeeds {
    any io.list_names(listed) returned names {
      listed == folder and every name in names {
        not is_customer_file(name) or any customer in result { was_read(customer, folder, name) }
      }
    }
  }

  names = io.list_names(folder) catch e { fail Failure { cause: :bad_input, message: "{e}" } }
  var customers = List<Customer>(), unreadable = 0
  for done, name in names {
    invariant unreadable > 0 or every i in 0..done {
      not is_customer_file(names[i])
        or any customer in customers { was_read(customer, folder, names[i]) }
    }

    account = account_of(name) else {
      warn("skipped {name}, which isn't named ACCOUNT.ini")
      continue
    }

    parsed = read_customer(folder, name, account) catch e {
      match e {
        io.Error(reason) => warn("{reason}")
        ini.Malformed(malformed) => warn("{name}:{malformed.line}: {malformed.mistake.message}")
      }

      unreadable += 1
      continue
    }

    customers.push(parsed)
  }

  if unreadable > 0 {
    fail Failure {
      cause: :bad_input,
      message: "couldn't read {unreadable.with_noun("file", "files")}, so nothing was written",
    }
  }

  if customers.is_empty() {
    fail Failure { cause: :bad_input, message: "there are no .ini files in {folder}" }
  }

  customers
}

fn check_patterns(patterns: Patterns, customers: [Customer]) {
  for pattern in patterns.secret {
    if not pattern.marks_anything(customers) {
      fail Failure {
        cause: :bad_arguments,
        message: "--secret {pattern.text()} matches no setting",
      }
    }
  }

  for pattern in patterns.harmless {
    if pattern.has_wildcard_key() {
      fail Failure {
        cause: :bad_arguments,
        message: "--harmless {pattern.text()} has a wildcard in its key, which could expose passwords",
      }
    }

    if not pattern.calls_anything_harmless(customers) {
      fail Failure {
        cause: :bad_arguments,
        message: "--harmless {pattern.text()} matches no setting",
      }
    }
  }
}

// This quotes nothing of the expectation, which may hold a secret.
fn bad_expectation(number: Int, reason: Str) -> Failure {
  Failure { cause: :bad_arguments, message: "--expect number {number} {reason}" }
}

fn check_expectations(expectations: [Expectation], customers: [Customer]) {
  for expected in expectations {
    if customers.all(customer => expected.found_in(customer) is none) {
      fail bad_expectation(expected.number, "names a key that no customer has in that section")
    }
  }
}

fn save(checked: Output, folder: cli.File) {
  checked.save(folder.path()) catch e {
    fail Failure { cause: :write_failed, message: "couldn't create {folder}: {e}" }
  }
}

fn run(options: Options) {
  claim if succeeds { Output.save returned _ }

  // If any other print is lost, the runtime ends the program or changes main's exit code.
  claim never uses Console except [io.write_stdout]

  // What's saved is the checked factoring of all of INPUT, with the secrets and expectations that
  // were asked for.
  claim before Output.save(saved, to) {
    to == options.output.path() and any read_customers(from) returned customers {
      from == options.input.path()
        and (every customer in customers { saved.was_reread(customer) })
        and any expectation.parse_all(texts) returned expectations {
          outcomes = unexpected.find(expectations, customers, options.patterns())
          texts == options.expected
            and saved.holds(
              customers,
              factoring.factor(customers, options.patterns(), options.rare, outcomes),
            )
        }
    }
  }

  expectations = expectation.parse_all(options.expected) catch e {
    fail bad_expectation(e.number, e.mistake.message)
  }

  customers = read_customers(options.input.path())
  check_patterns(options.patterns(), customers)
  check_expectations(expectations, customers)

  outcomes = unexpected.find(expectations, customers, options.patterns())
  factored = factoring.factor(customers, options.patterns(), options.rare, outcomes)
  checked = Output.checked(customers, factored) catch e {
    fail Failure {
      cause: :check_failed,
      message: "{e.account}.ini wasn't regenerated exactly, so nothing was written",
    }
  }

  save(checked, options.output)
  print_summary(
    "{summary_of(customers, factored, outcomes)}\nThe report is in {options.output}/report.txt.\n"
  )
}

fn summary_of(customers: [Customer], factored: Factoring, outcomes: [Outcome]) -> Text {
  before = customers.sum(customer => line_count(customer.settings))
  shared = factored.profiles.sum(profile => line_count(profile.templates))
  own = factored.records.sum(record => exceptions.count(record.exceptions))
  named = if outcomes.is_empty() {
    ""
  } else {
    "\nUnexpected: {unexpected.accounts_in(outcomes).size}"
  }

  """
    Customers:  {customers.size}, with {before.with_noun("line", "lines")}
    Profiles:   {factored.profiles.size}, with {shared.with_noun("line", "lines")}
    Exceptions: {own}, including secrets{named}
    Every file was regenerated and reread, and has its original settings.
    """
}

fn read_factored(folder: Path) -> Factored {
  claim if succeeds and result.mistakes.is_empty() { result.has_every_profile() }

  shared = Listing.read("{folder}/profiles") catch io.Error { reason: :missing, .. } { Listing {} }
  own = Listing.read("{folder}/customers")
  for name in shared.skipped { warn("skipped profiles/{name}, which isn't named NAME.json") }
  for name in own.skipped {
    warn("skipped customers/{name}, which isn't named ACCOUNT.json")
  }

  var factored = Factored.parse(shared, own)
  if own.files.is_empty() and own.unreadable.is_empty() {
    factored.mistakes.push("there are no records in {folder}/customers")
  }

  factored
}

fn read_current(options: Options) -> List<Customer> {
  if options.current is some(folder) { read_customers(folder.path()) } else { [] }
}

fn check_mistakes(mistakes: [Text]) {
  claim succeeds == mistakes.is_empty()

  if mistakes.is_empty() { return }
  for mistake in mistakes { warn(mistake) }
  fail Failure {
    cause: :bad_input,
    message: "found {mistakes.size.with_noun("mistake", "mistakes")}, so nothing was written",
  }
}

fn generate(options: Options) {
  claim if succeeds { Output.save returned _ }
  claim never uses Console except [io.write_stdout]

  // What's saved is a reread file for each record of a FACTORED that has no mistake.
  claim before Output.save(saved, to) {
    to == options.output.path() and any read_factored(from) returned factored {
      from == options.input.path()
        and factored.mistakes.is_empty()
        and any Output.generated(customers) returned _ {
          factored.gives_exactly(customers) and saved.is_generated_from(customers)
        }
    }
  }

  factored = read_factored(options.input.path()) catch e {
    fail Failure { cause: :bad_input, message: "{e}" }
  }

  customers = factored.customers()
  current = read_current(options) catch failure {
    for mistake in factored.mistakes + factored.shared_secrets(customers, [], options.patterns()) {
      warn(mistake)
    }

    fail failure
  }

  check_mistakes(
    factored.mistakes + factored.shared_secrets(customers, current, options.patterns())
  )
  check_patterns(options.patterns(), customers + current + factored.other_matches(customers))

  checked = Output.generated(customers) catch e {
    names = e.accounts.sorted().map(account => "{account}.ini").join(", ")
    fail Failure {
      cause: :check_failed,
      message: "{names} wouldn't be reread exactly, so nothing was written",
    }
  }

  var text = "Generated and reread: {customers.size}\n"
  if options.current is not none {
    patterns = options.patterns().widened_for(customers + current)
    text.add(changes.compare(current, customers, patterns).write())
  }

  save(checked, options.output)
  print_summary(text)
}

fn print_summary(text: Str) {
  io.write_stdout(text) catch e { warn("the output was saved, but its summary was lost: {e}") }
}

fn warn(message: Str) { io.print_error("inifactor: {message}") }

pub fn main() -> u8 {
  // Once the arguments are accepted, it exits with 0 exactly if the output was saved.
  claim not cli.read<Options> returned _ or (result == 0) == (Output.save returned _)
  claim if Output.checked failed _ { result == 4 }
  claim if Output.generated failed _ { result == 4 }
  claim before run(options) {
    any cli.read<Options> returned given { identical(options, given) }
  }

  claim before generate(options) {
    any cli.read<Options> returned given { identical(options, given) }
  }

  options = cli.read<Options>("inifactor") catch e { return cli.report(e) }
  (if options.generate { generate(options) } else { run(options) }) catch failure {
    warn(failure.message)
    return failure.cause.exit_code
  }

  0
}
