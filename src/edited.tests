test "a record may leave out any field" {
  plain = Record { profile: none, encoding: :utf8, exceptions: Map() }
  expect parse_record(each(`{}`, `{"profile": null}`, "\u{feff}\{}")) == plain
}

test "null removes a key or a section, and an empty value stays" {
  exceptions = `{"a":null,"b":{"x":null,"y":""}}`
  expect json.encode(parse_record("\{\"exceptions\":{exceptions}}").exceptions) == exceptions
}

const faulty_records: List<(Text, Mistake)> = [
  (`{"profile": a}`, :bad_json),
  (`{"profile": "a",}`, :bad_json),
  (`{"exceptions": {"a": {"b": "\ud83d"}}}`, :bad_json),
  (`{"profile": "a", "profile": "a"}`, :repeated_name),
  (`{"exceptions": {"a": null, "a": {}}}`, :repeated_name),
  (`{"exceptions": {"a": {"b": null, "\u0062": "1"}}}`, :repeated_name),
  (`{"profil": "a"}`, :unknown_field),
  (`{"": null}`, :unknown_field),
  (`{"encoding": "latin1"}`, :unknown_encoding),
  (`{"encoding": null}`, :misplaced_null),
  (`[]`, :not_object),
  (`{"exceptions": {"a": "b"}}`, :not_object),
  (`{"exceptions": null}`, :misplaced_null),
  (`{"profile": 1}`, :not_string),
  (`{"exceptions": {"a": {"b": 1}}}`, :not_string),
  (`{"exceptions": {"a": {"b": {}}}}`, :not_string),
]

test "a record's mistake is given with its line" {
  (text, mistake) = faulty_records[each(0..faulty_records.size)]
  _ = parse_record("\n\n{text}") catch fault {
    expect fault == Fault { line: 3, mistake }
    return
  }

  panic("it was accepted")
}

test "a profile has only objects and strings, and repeats no name" {
  expect Profile.parse(`{"a": {"b": true}}`) fails Fault { mistake: :not_string, .. }
  expect Profile.parse(`{"a": {"b": null}}`) fails Fault { mistake: :misplaced_null, .. }
  expect Profile.parse(`{"encoding": "utf8"}`) fails Fault { mistake: :not_object, .. }
  expect Profile.parse(`{"a": {}, "a": {}}`) fails Fault { mistake: :repeated_name, .. }
}

test "each stray brace is given with its line, in a section, a key or a value" {
  lines = [
    `{"a}": {`,
    `  "\\": "\"{{{account}}}\\\"\"", "b": "{{acount}}",`,
    `  "{Account}": "",`,
    `  "c": "{}"}, "{ {account}":`,
    `  {"d": "{account}}"}}`,
  ]
  expect Profile.parse(lines.join("\n")).brace_faults().map(fault => (fault.line, fault.mistake))
    == [
      (1, :lone_brace),
      (3, :unknown_blank),
      (4, :unknown_blank),
      (4, :lone_brace),
      (5, :lone_brace),
    ]
}
