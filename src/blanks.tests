import ./customer { Customer }
import ./samples { outlines_of }

// Takes each customer's account name and its value for one key.
fn templates_of(values: [(Str, Str)]) -> List<Text> {
  customers = values.map(((account, value)) => {
    Customer { account, settings: Map.of_pairs([("a", Map.of_pairs([("x", copy value)]))]) }
  })

  outlines_of(customers).map(outline => copy outline.templates["a"]["x"])
}

test "the account name becomes a blank" {
  expect templates_of([("anna", "anna@anna.de"), ("jörg", "db_jörg"), ("bert", "anna")])
    == [`{account}@{account}.de`, `db_{account}`, "anna"]
}

test "an account name that's there by chance stays" {
  expect templates_of([("de", "de_DE"), ("anna", "de_DE")]) == ["de_DE", "de_DE"]
  roots = templates_of([("www", "/var/www/www"), ("ab", "/var/www/ab"), ("cd", "/var/www/cd")])
  expect roots.all(template => template == `/var/www/{account}`)
}

test "a value that looks like a blank isn't one" {
  expect templates_of([("anna", `{account} {anna}`)]) == [`{{account}} {{{account}}}`]
}

table Fragment | text: Str {
  open         | `{`
  close        | `}`
  word         | "account"
  blank        | `{account}`
  letter       | "a"
  umlaut       | "ä"
}

fn joined(fragments: [Fragment]) -> Text { fragments.map(fragment => fragment.text).join("") }

test "filling a template gives the value back" (
  drawn: List<(Fragment, Fragment?, List<Fragment>)>,
) {
  values =
    drawn.map(((first, second, value)) => (first.text + (second?.text else ""), joined(value)))
  for i, template in templates_of(values.map(pair => (pair.0[..], pair.1[..]))) {
    (account, value) = values[i]
    expect fill_value(template, account) == value
  }
}
