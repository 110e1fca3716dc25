// Reads a folder of customers' files, or of profiles and records.
import io
import ./customer { Customer }
import ./folders { path_in, stem_of }
import ./generation { Factored }
import ./ini { Ini }
import ./listing { Listing }
import ./messages { Failure, warn }

spec fn is_customer_file(name: Str) -> Bool { name.size > 4 and name.ends_with(".ini") }

// The customer has the file's name, and the settings that configparser found in its bytes.
spec fn was_read(customer: Customer, folder: Path, name: Text) -> Bool {
  name == "{customer.account}.ini" and any io.read(path, _) returned contents {
    path == path_in(folder, name)
      and any Ini.parse(parsed, _) returned settings {
        parsed == contents and identical(settings, customer.settings)
      }
  }
}

fn read_customer(folder: Path, name: Text, account: Str) -> Customer {
  proved require name == "{account}.ini"
  claim if succeeds { was_read(result, folder, name) }

  Customer.parse(account, io.read(path_in(folder, name)))
}

// Names every file that can't be read before it fails, so that they can all be mended at once.
pub fn read_customers(folder: Path) -> List<Customer> {
  // No ACCOUNT.ini is left out.
  claim if succeeds {
    any io.list_names(listed) returned names {
      listed == folder and every name in names {
        not is_customer_file(name) or any customer in result { was_read(customer, folder, name) }
      }
    }
  }

  names = io.list_names(folder) catch e { fail Failure { cause: :bad_input, message: "{e}" } }
  var customers = List<Customer>(), unreadable = 0
  for done, name in names {
    invariant unreadable > 0 or every i in 0..done {
      not is_customer_file(names[i])
        or any customer in customers { was_read(customer, folder, names[i]) }
    }

    account = stem_of(name, ".ini") else {
      warn("skipped {name}, which isn't named ACCOUNT.ini")
      continue
    }

    parsed = read_customer(folder, name, account) catch e {
      match e {
        io.Error(reason) => warn("{reason}")
        ini.Malformed(malformed) => warn("{name}:{malformed.line}: {malformed.mistake.message}")
      }

      unreadable += 1
      continue
    }

    customers.push(parsed)
  }

  if unreadable > 0 {
    fail Failure {
      cause: :bad_input,
      message: "couldn't read {unreadable.with_noun("file", "files")}, so nothing was written",
    }
  }

  if customers.is_empty() {
    fail Failure { cause: :bad_input, message: "there are no .ini files in {folder}" }
  }

  customers
}

pub fn read_factored(folder: Path) -> Factored {
  claim if succeeds and result.mistakes.is_empty() { result.has_every_profile() }

  shared = Listing.read("{folder}/profiles") catch io.Error { reason: :missing, .. } { Listing {} }
  own = Listing.read("{folder}/customers")
  for name in shared.skipped { warn("skipped profiles/{name}, which isn't named NAME.json") }
  for name in own.skipped {
    warn("skipped customers/{name}, which isn't named ACCOUNT.json")
  }

  var factored = Factored.parse(shared, own)
  if own.files.is_empty() and own.unreadable.is_empty() {
    factored.mistakes.push("there are no records in {folder}/customers")
  }

  factored
}
