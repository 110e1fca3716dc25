test unescaped {
  "a%21b%2fc"    => "a!b/c"
  "%C3%BC"       => "ü"
  "%FC"          => "ü"
  "5%%21"        => "5%21"
  `a\"b`         => `a"b`
  "%(x)s %21 %2" => "%(x)s ! %2"
  "100%"         => "100%"
}

test "unescaping undoes a URL's escapes" (text: Text) {
  expect unescaped(text.percent_encode()) == text
}

test "a plain secret has one spelling" {
  expect of("Sommer2020") == ["Sommer2020"]
  expect of("mein erster server") == ["mein erster server"]
}

test "a comment's words aren't taken for the secret" {
  expect of("Sommer2020 ; neu, localhost") == ["Sommer2020", "Sommer2020 ; neu, localhost"]
}
