test "an expectation is split at its first =, and then at the last : before that" {
  expect Expectation.parse(1, `vhost {account}.de:443:opts=mode=fast:1`) == Expectation {
    number: 1,
    section: `vhost {account}.de:443`,
    key: "opts",
    value: "mode=fast:1",
  }
}

test "only an expectation's value may be empty" {
  expect Expectation.parse(1, "php:prepend=").value == ""
  text = each("", "a", "a=b", "a:b", "a=b:c", ":b=c", "a:=c", "a:b:=c")
  expect parse_all(["a:b=c", text]) fails Malformed { number: 2, mistake: :bad_form }
}

test "each part of an expectation is written as in a profile" {
  text = each("X:b=c", "a:X=c", "a:b=X").replace("X", each(`{`, `}`, `{acount}`, `{{account}`))
  expect parse_all([text]) fails Malformed { number: 1, mistake: :stray_brace }
}

test "an exact repeat counts once, and the others keep their numbers" {
  expect parse_all(["a:b=c", "a:b=c", "a:b=C"]).map(parsed => parsed.number) == [1, 3]
}

fn is_met(text: Str, file: Str) -> Bool {
  Expectation.parse(1, text).is_met_by(Customer.parse("anna", file))
}

test "the blanks are filled in for each customer" {
  file = "[vhost anna]\ninfo@anna = \{anna}"
  expect is_met(`vhost {account}:info@{account}={{{account}}}`, file)
  expect is_met(`vhost anna:info@anna={{anna}}`, file)
  expect not is_met(`vhost anna:info@anna={{account}}`, file)
}

test "case matters, absent isn't empty, and nothing is inherited" {
  expect is_met("s:k=v", "[s]\nk=v") and is_met("s:k=", "[s]\nk=")
  expect not is_met(each("S:k=v", "s:K=v", "s:k=V", "s:k= v", "s:k="), "[s]\nk=v")
  expect not is_met("s:k=", each("", "[s]", "[DEFAULT]\nk=\n[s]"))
}
