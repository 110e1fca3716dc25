// inifactor INPUT OUTPUT
// inifactor --generate FACTORED OUTPUT [--current FOLDER]
//
// Reduces a folder of customers' INI files to shared profiles and lists of exceptions, and
// generates the files again once those have been edited.
import cli
import ./jobs
import ./messages { warn }
import ./options { Options }
import ./output { Output }

// The only way in which this program changes any file is by saving a checked Output.
claim never uses files except [files.read, Output.save]
claim never uses Output.save except [jobs.save]
claim never uses jobs.save except [jobs.factor, jobs.generate]

pub fn main() -> u8 {
  // Once the arguments are accepted, it exits with 0 exactly if the output was saved.
  claim not cli.read<Options> returned _ or (result == 0) == (Output.save returned _)
  claim if Output.factored failed _ { result == 4 }
  claim if Output.generated failed _ { result == 4 }
  claim before jobs.factor(options) {
    any cli.read<Options> returned given { identical(options, given) }
  }

  claim before jobs.generate(options) {
    any cli.read<Options> returned given { identical(options, given) }
  }

  options = cli.read<Options>("inifactor") catch e { return cli.report(e) }
  (if options.generate { jobs.generate(options) } else { jobs.factor(options) }) catch failure {
    warn(failure.message)
    return failure.cause.exit_code
  }

  0
}
