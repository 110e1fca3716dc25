// Reads and writes INI files with Python's configparser. ini.py answers the port.
import ./config { Config }

pub type Encoding = utf8 | utf8_with_bom | windows_1252

// Older German files are in Latin-1 or Windows-1252, which write umlauts alike.
pub fn encoding_of(contents: [u8]) -> Encoding {
  if contents.starts_with([0xef, 0xbb, 0xbf]) { return :utf8_with_bom }
  if contents.utf8() is none { :windows_1252 } else { :utf8 }
}

pub table Mistake   | message: Str {
  bad_encoding      | "the text is neither UTF-8 nor Windows-1252"
  mixed_encodings   | "this line has UTF-8, but the file also has Windows-1252"
  no_section        | "expected a [section] first"
  bad_line          | "expected a [section] or key = value"
  duplicate_section | "this section is already in the file"
  duplicate_key     | "this key is already in its section"
}

// This holds nothing of the line's text, which may be a secret.
pub data Malformed { line: Int, mistake: Mistake }

pub port Ini {
  parse(contents: [u8], encoding: Encoding) readonly -> Config fails Malformed
  render(settings: Config, encoding: Encoding) readonly -> List<u8>
}
