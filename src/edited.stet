// Reads a profile or a record that a person may have edited, and finds the mistakes in it.
import json { Json }
import ./blanks
import ./config { Config }
import ./factoring { Record }
import ./lines { Line, lines_in }

pub table Mistake  | message: Str {
  bad_json         | "this isn't valid JSON"
  repeated_name    | "this name is repeated"
  unknown_field    | "unknown field: expected profile, encoding or exceptions"
  unknown_encoding | "unknown encoding: expected utf8, utf8_with_bom or windows_1252"
  not_object       | "expected an object"
  not_string       | "this value isn't a string"
  misplaced_null   | "this can't be null"
  lone_brace       | "this has a lone brace, which has to be doubled"
  unknown_blank    | `this has a blank other than {account}`
  secret           | "this is a secret or holds one, which belongs in a customer's exceptions"
}

// This holds nothing of the file's text, since even a name may have a secret in it.
pub data Fault { line: Int, mistake: Mistake }

// The library's own messages may quote a name.
fn mistake_of(error: json.Error) -> Mistake {
  reason = "{error.reason}"
  match error.cause {
    :duplicate_name => :repeated_name
    :invalid if reason.contains("isn't allowed") => :unknown_field
    :invalid if reason == "must be an object" => :not_object
    :invalid if reason == "must be a string" => :not_string
    :invalid if reason == "is null" => :misplaced_null
    :invalid if error.path == "encoding" => :unknown_encoding
    else => :bad_json
  }
}

fn decode<T: Json + Owned>(contents: [u8]) -> T {
  json.decode_strict<T>(contents) catch e {
    before = contents.first_items(e.offset else 0)
    fail Fault { line: 1 + before.count(byte => byte == '\n'), mistake: mistake_of(e) }
  }
}

pub fn parse_record(contents: [u8]) -> Record { decode<Record>(contents) }

// `line_numbers` says where in the JSON each section's name and each key is.
pub data Profile { templates: Config, line_numbers: List<(Line, Int)> }

// Returns the line of each string in valid JSON, in which none can span two lines.
fn lines_of_strings(contents: [u8]) -> List<Int> {
  var found = List<Int>()
  for at, line in contents.split('\n').list() {
    quotes = line.replace(`\\`, "").replace(`\"`, "").count(byte => byte == '"')
    found.grow_by(quotes / 2, at + 1)
  }

  found
}

pub fn Profile.parse(contents: [u8]) -> Profile {
  templates = decode<Config>(contents)
  strings = lines_of_strings(contents)
  var line_numbers = List<(Line, Int)>(), next = 0
  for line in lines_in(templates) {
    line_numbers.push((line, strings[next]))
    next += if line.place.key is none { 1 } else { 2 }
  }

  Profile { templates, line_numbers }
}

fn brace_mistake(template: Str) -> Mistake? {
  rest = template[try blanks.find_stray_brace(template)..]
  if rest.starts_with(`{`) and rest[1..].cut('{').0.has('}') { :unknown_blank } else { :lone_brace }
}

pub fn Profile.brace_faults(self) -> List<Fault> {
  @line_numbers.filter_map(((Line { place, value }, line)) => {
    mistake = brace_mistake(place.key else place.section) else brace_mistake(value)
    Fault { line, mistake: try mistake }
  })
}
