import ./customer { Customer }
import ./samples { outlines_of, parsed }

// Takes each customer's account name and its value for one key.
fn templates_of(values: [(Str, Str)]) -> List<Text> {
  customers = values.map(((account, value)) => {
    Customer { account, settings: Map.of_pairs([("a", Map.of_pairs([("x", copy value)]))]) }
  })

  outlines_of(customers).map(outline => copy outline.templates.values()[0].values()[0])
}

test "the account name becomes a blank" {
  expect templates_of([("anna", "anna@anna.de"), ("jörg", "db_jörg"), ("bert", "anna")])
    == [`{account}@{account}.de`, `db_{account}`, "anna"]
}

test "an account name that's there by chance stays" {
  expect templates_of([("de", "de_DE"), ("anna", "de_DE")]) == ["de_DE", "de_DE"]
  roots = templates_of([("www", "/var/www/www"), ("ab", "/var/www/ab"), ("cd", "/var/www/cd")])
  expect roots.all(template => template == `/var/www/{account}`)
}

test "a value that looks like a blank isn't one" {
  expect templates_of([("anna", `{account} {anna}`)]) == [`{{account}} {{{account}}}`]
}

table Fragment | text: Str {
  open         | `{`
  close        | `}`
  word         | "account"
  blank        | `{account}`
  letter       | "a"
  umlaut       | "ä"
}

fn joined(fragments: [Fragment]) -> Text { fragments.map(fragment => fragment.text).join("") }

test "filling a template gives the value back" (
  drawn: List<(Fragment, Fragment?, List<Fragment>)>,
) {
  values =
    drawn.map(((first, second, value)) => (first.text + (second?.text else ""), joined(value)))
  for i, template in templates_of(values.map(pair => (pair.0[..], pair.1[..]))) {
    (account, value) = values[i]
    expect fill_text(template, account) == value
    expect blanks.find_stray_brace(template) is none
  }
}

test "filling gives every section and key back, whatever their names hold" (
  drawn: List<(Fragment, List<([Fragment; 2], [Fragment; 3], Fragment)>)>,
) {
  customers = drawn.map(((account, lines)) => {
    var settings: Config = Map()
    for (name, key, value) in lines {
      settings.get_or_insert(joined(name), Map())[joined(key)] = value.text
    }

    Customer { account: account.text, settings }
  })

  for i, outline in outlines_of(customers) {
    expect blanks.fill(outline.templates, outline.account) == customers[i].settings
  }
}

test "a name gets a blank only in the exact case, and only where it isn't there by chance" {
  file = "[web ACCOUNT]\nwebmaster@ACCOUNT=/web/ACCOUNT\nAnna=1"
  customers = ["web", "anna", "bert"].map(
    account => Customer.parse(account, file.replace("ACCOUNT", account) + "\n[\{x}]")
  )
  expected = parsed(file.replace("ACCOUNT", blanks.blank) + "\n[\{\{x}}]")
  expect outlines_of(customers).all(outline => outline.templates == expected)
}
