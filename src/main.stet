// inifactor INPUT OUTPUT
//
// Reduces a folder of customers' INI files to shared profiles and lists of exceptions.
import cli
import io
import ./config { line_count }
import ./customer { Customer }
import ./deviations { Percent, default_percent }
import ./exceptions
import ./factoring { Factoring }
import ./ini
import ./output { Output }
import ./secrets

// The only way in which this program changes any file is by saving a checked Output.
claim never uses files except [files.read, Output.save]

// Reduces customers' INI files to shared profiles and lists of exceptions.
data Options {
  input: cli.File,  // a folder with an ACCOUNT.ini for each customer
  output: cli.File,  // a new folder for the result
  secret: List<Text>,  // also treat KEY or SECTION:KEY as secret, with * and ? as wildcards
  rare: Percent = default_percent,  // report values that at most this much of a group has
}

Options is cli.Cli {
  input as "INPUT", output as "OUTPUT", secret as "--secret PATTERN", rare as "--rare PERCENT"
}

table Cause     | exit_code: u8 {
  bad_input     | 1
  bad_arguments | 2
  write_failed  | 3
  check_failed  | 4
}

type Failure { cause: Cause, message: Text }

// Names every file that can't be read before it fails, so that they can all be mended at once.
fn read_customers(folder: Path) -> List<Customer> {
  names = io.list_names(folder) catch e { fail Failure { cause: :bad_input, message: "{e}" } }
  var customers = List<Customer>(), unreadable = 0
  for name in names {
    account = name.trim_suffix(".ini")
    if account == name or account.is_empty() {
      warn("skipped {name}, which isn't named ACCOUNT.ini")
      continue
    }

    parsed = Customer.parse(account, io.read("{folder}/{name}")) catch e {
      match e {
        io.Error(reason) => warn("{reason}")
        ini.Malformed(malformed) => warn("{name}:{malformed.line}: {malformed.mistake.message}")
      }

      unreadable += 1
      continue
    }

    customers.push(parsed)
  }

  if unreadable > 0 {
    fail Failure {
      cause: :bad_input,
      message: "couldn't read {unreadable.with_noun("file", "files")}, so nothing was written",
    }
  }

  if customers.is_empty() {
    fail Failure { cause: :bad_input, message: "there are no .ini files in {folder}" }
  }

  customers
}

fn run(options: Options) {
  claim if succeeds { Output.save returned _ }

  customers = read_customers(options.input.path())
  for pattern in options.secret {
    if not secrets.marks_anything(pattern, customers) {
      fail Failure { cause: :bad_arguments, message: "--secret {pattern} matches no setting" }
    }
  }

  factored = factoring.factor(customers, options.secret, options.rare)
  checked = Output.checked(customers, factored) catch e {
    fail Failure {
      cause: :check_failed,
      message: "{e.account}.ini wasn't regenerated exactly, so nothing was written",
    }
  }

  checked.save(options.output.path()) catch e {
    fail Failure { cause: :write_failed, message: "couldn't create {options.output}: {e}" }
  }

  print_summary(customers, factored)
  Console.print("The report is in {options.output}/report.txt.")
}

fn print_summary(customers: [Customer], factored: Factoring) {
  before = customers.sum(customer => line_count(customer.settings))
  shared = factored.profiles.sum(profile => line_count(profile.templates))
  own = factored.records.sum(record => exceptions.count(record.exceptions))
  Console.print("Customers:  {customers.size}, with {before.with_noun("line", "lines")}")
  Console.print("Profiles:   {factored.profiles.size}, with {shared.with_noun("line", "lines")}")
  Console.print("Exceptions: {own}, including secrets")
  Console.print("Every file was regenerated and reread, and has its original settings.")
}

fn warn(message: Str) { io.print_error("inifactor: {message}") }

fn main() -> u8 {
  // Once the arguments are accepted, it exits with 0 exactly if the output was saved.
  claim not run called or (result == 0) == (Output.save returned _)
  claim if Output.checked failed _ { result == 4 }

  options = cli.read<Options>("inifactor") catch e { return cli.report(e) }
  run(options) catch failure {
    warn(failure.message)
    return failure.cause.exit_code
  }

  0
}
