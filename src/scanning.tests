test assignments_in {
  "a=1;b=2"            => [("a", "1"), ("b", "2")]
  "run --a=1"          => [("a", "1")]
  "a => '1 2'"         => [("a", "1 2")]
  "a: 1"               => [("a", "1")]
  `{"a":1}`            => [("a", "1")]
  `{'a' :1}`           => [("a", "1")]
  "$cfg['a']['b'] = 1" => [("b", "1"), ("a", "1")]
  "a=1#2"              => [("a", "1"), ("a", "1#2")]
  "db:3306"            => []
}

test labeled_in {
  "FTP-Passwort:1 bis Mai" => [("FTP-Passwort", "1")]
  "token:1"                => []
}

test options_in {
  "run --a 1\t-b '2 3'" => [("a", "1"), ("b", "2 3")]
  `"--a 1"`             => [("a", "1")]
  `["--a", "1"]`        => [("a", "1")]
  "run('--a 1');"       => [("a", "1');"), ("a", "1")]
  "run --a --b=1 2"     => []
}

test elements_in {
  "<a type='x'>1</a><b>2</b>" => [("a", "1"), ("b", "2")]
  "Anna <anna@a.example>"     => []
}

test "an element that spans lines is found only if it was opened" {
  expect long_elements_in("<a>\n1\n</a>").values() == [("a", "1")]
  expect long_elements_in("date >log\nrun </a >log").is_empty()
}

test url_passwords_in {
  "db://u:1@host"          => ["1"]
  `db:\/\/u:1@host`        => ["1"]
  "//u:1@host"             => ["1"]
  "db://u://1@host"        => ["//1"]
  "db://u:7/1@host"        => ["7/1"]
  "db://u:1@2@host"        => ["1", "1@2"]
  "db://host:8443/?to=a@b" => []
  "db://host/a:1@b"        => []
}

test mysql_passwords_in {
  "mysqldump -u root -p1" => ["1"]
  "mariadb -p'1 2'"       => ["'1", "1 2"]
  "mysql -p -P3306"       => []
  "ssh -p22 db mysql"     => []
}
