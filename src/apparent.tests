import ./samples { parsed }

fn seen_in(text: Str) -> List<Text> {
  settings_of(parsed(text)).map(setting => "[{setting.header}] {setting.key}={setting.value}")
}

test "an indented line is a setting too" {
  expect seen_in("[db]\nuser=u\n  pin=1\n  pin 2:a b")[1..] == ["[db] pin=1", "[db] pin 2=a b"]
}

test "an indented header lasts until the next one" {
  expect seen_in("[db]\nuser=u\n  [support]\n  a=1\nb=2\n[web]\nc=3")[1..]
    == ["[support] a=1", "[support] b=2", "[web] c=3"]
}

test "a line may hold several settings" {
  value = each(
    "a=1;b=2",
    "a = 1, b = '2'",
    "run --a=1 --b=2 now",
    "https://host:443/?a=1&b=2",
    `{"a":1, "b": "2"}`,
    "a: 1 ; b: 2",
  )
  expect seen_in("[s]\nx={value}")[1..] == ["[s] a=1", "[s] b=2"]
}

test "punctuation may end a value, or be part of it" {
  expect seen_in("[s]\nx=https://host:443/?a=1&b=2#top")[1..]
    == ["[s] a=1", "[s] b=2", "[s] b=2#top"]
}

test "an ordinary value holds no setting and no header" {
  value = each("", "jockey:www-data", "[::1]:80", "\na.example\n[b.example")
  expect seen_in("[s]\nx={value.replace("\n", "\n  ")}\ny=1") == ["[s] x={value}", "[s] y=1"]
}
