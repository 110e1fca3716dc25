import json
import ./samples { SampleLine, config_of, parsed }

fn patch(base: Str, wanted: Str) -> Text { json.encode(between(parsed(base), parsed(wanted))) }

test "only differences are listed" {
  expect patch("[a]\nx=1\ny=2", "[a]\ny=2\nx=1") == `{}`
  expect patch("[a]\nx=1\ny=2", "[a]\nx=1\ny=3\nz=4") == `{"a":{"y":"3","z":"4"}}`
}

test "absent and empty are different exceptions" {
  expect patch("[a]\nx=1", "[a]\nx=") == `{"a":{"x":""}}`
  expect patch("[a]\nx=1", "[a]") == `{"a":{"x":null}}`
  expect patch("[a]\nx=", "[a]") == `{"a":{"x":null}}`
  expect patch("[a]", "[a]\nx=") == `{"a":{"x":""}}`
  expect patch("[a]", "[b]") == `{"b":{},"a":null}`
}

test "a removed or an empty section counts once" {
  expect count(between(parsed("[a]\nx=1\ny=2"), parsed("[b]\n[c]\nx=1\ny=2"))) == 4
}

test "exceptions lead from any file to any other" (
  base_lines: List<SampleLine>,
  lines: List<SampleLine>,
) {
  base = config_of(base_lines)
  expect apply(base, between(base, config_of(lines))) == config_of(lines)
}
