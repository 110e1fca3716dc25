import json
import ./samples { SampleLine, config_of, parsed }

fn as_json(contents: [u8]) -> Text { json.encode(Ini.parse(contents, encoding_of(contents))) }

test "empty values and empty sections are kept" {
  expect as_json("") == `{}`
  expect as_json("[a]\nx =\n[b]\n") == `{"a":{"x":""},"b":{}}`
}

test "nothing is expanded, inherited or put in lower case" {
  expect as_json("[DEFAULT]\nx = 1\n[a]\nY: %(x)s\ny = 5% ; five\n# comment\n")
    == `{"DEFAULT":{"x":"1"},"a":{"Y":"%(x)s","y":"5% ; five"}}`
}

test "lines may end in any of the usual ways" {
  expect as_json(["[a]", "x = 1", " 2"].join(each("\n", "\r\n", "\r"))) == `{"a":{"x":"1\n2"}}`
}

test "an umlaut is read alike in each encoding, and written as it came" {
  contents = each(
    concat(["[a]\nx = ü\n\n"]),
    concat([[0xef, 0xbb, 0xbf], "[a]\nx = ü\n\n"]),
    concat(["[a]\nx = ", [0xfc], "\n\n"]),
  )
  encoding = encoding_of(contents)
  expect as_json(contents) == `{"a":{"x":"ü"}}`
  expect Ini.render(Ini.parse(contents, encoding), encoding) == contents
}

test "a mistake is refused with its line number" {
  expect parsed("x = 1") fails Malformed { line: 1, mistake: :no_section }
  expect parsed("[a]\n\nhunter2") fails Malformed { line: 3, mistake: :bad_line }
  expect parsed("[a]\n[a]") fails Malformed { line: 2, mistake: :duplicate_section }
  expect parsed("[a]\nx = 1\nx = 2") fails Malformed { line: 3, mistake: :duplicate_key }
  expect as_json(concat(["[a]\n", [0x81]])) fails Malformed { line: 2, mistake: :bad_encoding }
}

test "what's written reads back" (lines: List<SampleLine>, encoding: Encoding) {
  settings = config_of(lines)
  expect Ini.parse(Ini.render(settings, encoding), encoding) == settings
}

const fragments: List<Text> = [
  "\n",
  "\n ",
  "\nk=",
  "\r",
  " ",
  "\t",
  "\u{c}",
  "\u{a0}",
  "=",
  ":",
  "[",
  "]",
  "#",
  ";",
  "%",
  "a",
]

test "whatever configparser accepts survives being rewritten" (choices: List<u8>) {
  text = choices.map(choice => fragments[choice % fragments.size]).join("")
  settings = parsed("[s]\nx={text}") catch _ { return }
  expect Ini.parse(Ini.render(settings, :utf8), :utf8) == settings
}

// Each has its UTF-8, and then its Windows-1252.
const words: List<(Text, List<u8>)> = [
  ("plain", concat(["plain"])),
  ("Schlüssel", concat(["Schl", [0xfc], "ssel"])),
  ("voilà", concat(["voil", [0xe0]])),
  ("5 €", concat(["5 ", [0x80]])),
  ("§ 5", concat([[0xa7], " 5"])),
  ("cœur", concat(["c", [0x9c], "ur"])),

  // By chance, the last two bytes of these are valid UTF-8.
  ("„Gruß“", concat([[0x84], "Gru", [0xdf, 0x93]])),
  ("„MENÜ“", concat([[0x84], "MEN", [0xdc, 0x93]])),
]

data Written { word: u8, is_utf8: Bool, is_comment: Bool }

test "a file is read as it was typed, or refused for mixing encodings" (lines: List<Written>) {
  var contents = concat(["[s]\n"]), typed = Map<Text, Text>()
  var has_utf8_setting = false, has_1252 = false
  for i, line in lines {
    (text, in_1252) = words[line.word % words.size]
    start = if line.is_comment { " ; " } else { "k{i} = " }
    contents.extend(concat([start, if line.is_utf8 { text.bytes } else { in_1252[..] }, "\n"]))
    if not line.is_comment { typed["k{i}"] = text }
    if text.is_ascii() { continue }
    if not line.is_utf8 { has_1252 = true } else if not line.is_comment { has_utf8_setting = true }
  }

  if has_utf8_setting and has_1252 {
    expect as_json(contents) fails Malformed { .. }
  } else {
    expect Ini.parse(contents, encoding_of(contents))["s"] == typed
  }
}
