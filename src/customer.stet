// One customer's original file, secrets included.
import ./config { Config }
import ./ini { Encoding, Ini }

pub data Customer { account: Text, settings: Config, encoding: Encoding = :utf8 }

pub fn Customer.parse(account: Str, contents: [u8]) -> Customer {
  encoding = ini.encoding_of(contents)
  Customer { account, settings: Ini.parse(contents, encoding), encoding }
}
