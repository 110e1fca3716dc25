// The command line, and the checks of it that need the customers' files.
import cli
import ./customer { Customer }
import ./deviations { Percent, default_percent }
import ./expectation { Expectation }
import ./messages { Failure }
import ./patterns { Patterns, are_written_as }

// Reduces customers' INI files to shared profiles and lists of exceptions.
pub data Options {
  // a folder with an ACCOUNT.ini for each customer, or with --generate an earlier result
  input: cli.File,
  output: cli.File,  // a new folder for the result
  generate: Bool,  // write each ACCOUNT.ini from INPUT's profiles and customers
  current: cli.File?,  // with --generate, show what changes from the files in this folder
  secret: List<Text>,  // also treat KEY or SECTION:KEY as secret, with * and ? as wildcards
  harmless: List<Text>,  // keep the built-in words from marking KEY or SECTION:KEY as secret
  rare: Percent = default_percent,  // report values that at most this much of a group has
  expected: List<Text>,  // report who differs from SECTION:KEY=VALUE, written as in a profile
}
  where generate or current is none, "--current needs --generate",
    not generate or expected.is_empty(), "--expect can't be used with --generate"

Options is cli.Cli {
  input as "INPUT",
  output as "OUTPUT",
  current as "--current FOLDER",
  secret as "--secret PATTERN",
  harmless as "--harmless PATTERN",
  rare as "--rare PERCENT",
  expected as "--expect SETTING"
}

pub fn Options.patterns(self) -> Patterns {
  // The claim on `factor` calls this too, so it wouldn't notice if a pattern were dropped here.
  claim are_written_as(result.secret, @secret) and are_written_as(result.harmless, @harmless)

  Patterns(@secret, @harmless)
}

pub fn check_patterns(patterns: Patterns, customers: [Customer]) {
  for pattern in patterns.secret {
    if not pattern.marks_anything(customers) {
      fail Failure {
        cause: :bad_arguments,
        message: "--secret {pattern.text()} matches no setting",
      }
    }
  }

  for pattern in patterns.harmless {
    if pattern.has_wildcard_key() {
      fail Failure {
        cause: :bad_arguments,
        message: "--harmless {pattern.text()} has a wildcard in its key, which could expose passwords",
      }
    }

    if not pattern.calls_anything_harmless(customers) {
      fail Failure {
        cause: :bad_arguments,
        message: "--harmless {pattern.text()} matches no setting",
      }
    }
  }
}

// This quotes nothing of the expectation, which may hold a secret.
pub fn bad_expectation(number: Int, reason: Str) -> Failure {
  Failure { cause: :bad_arguments, message: "--expect number {number} {reason}" }
}

pub fn check_expectations(expectations: [Expectation], customers: [Customer]) {
  for expected in expectations {
    if customers.all(customer => expected.found_in(customer) is none) {
      fail bad_expectation(expected.number, "names a key that no customer has in that section")
    }
  }
}
