// Recognizes values that differ only by the account name. A template is a value in which
// `{account}` is the blank and other braces are doubled, as for Python's str.format.
import ./config { Config, Section, names_within }
import ./redaction { Redacted }

const blank = `{account}`

fn escape(text: Str) -> Text { text.replace(`{`, `{{`).replace(`}`, `}}`) }

fn with_all_blanks(value: Str, account: Str) -> Text {
  value.split_text(account).map(part => escape(part)).join(blank)
}

fn fill_value(template: Str, account: Str) -> Text {
  pieces = template.split_text(`{{`).map(piece => {
    piece.split_text(blank).map(part => part.replace(`}}`, `}`)).join(account)
  })

  pieces.join(`{`)
}

// The template was made from the value, or else gives that value when it's filled in.
pub spec fn stands_for(template: Text, value: Text, account: Text) -> Bool {
  opaque
  template == escape(value)
    or template == with_all_blanks(value, account)
    or fill_value(template, account) == value
}

pub fn fill(templates: Config, account: Str) -> Config {
  var settings: Config = Map()
  for name, section in templates {
    var filled: Section = Map()
    for key, template in section { filled[key] = fill_value(template, account) }
    settings[name] = filled
  }

  settings
}

// For each section and key, how many customers each template fits. It leaves out those that fit
// just one.
type Votes { by_setting: Map<(Text, Text), Map<Text, Int>> }

fn Votes.new(customers: [Redacted]) -> Votes {
  var by_setting = Map<(Text, Text), Map<Text, Int>>()
  for customer in customers {
    for name, section in customer.settings {
      for key, value in section {
        edit counts = by_setting.get_or_insert((name, key), Map())
        counts.increment(escape(value))
        if value.contains(customer.account) {
          counts.increment(with_all_blanks(value, customer.account))
        }
      }
    }
  }

  for _, edit counts in by_setting { counts.retain((_, count) => count > 1) }

  Votes { by_setting }
}

// An account name may be in a value by chance, as "www" is in /var/www/www. So the template that
// most customers agree on decides which occurrences are blanks.
fn Votes.template_for(self, section: Str, key: Str, value: Text, account: Text) -> Text {
  claim stands_for(result, value, account)

  if not value.contains(account) { return escape(value) }
  var best = with_all_blanks(value, account), most = 0
  for template, count in @by_setting[(section, key)] {
    if count > most and fill_value(template, account) == value {
      best = template
      most = count
    }
  }

  best
}

// A customer in the form in which it's compared with others: no secrets, and templates for values.
pub type Outline {
  pub readonly account: Text,
  pub readonly templates: Config,
  pub readonly withheld: Set<(Text, Text)>,
  pub readonly left_out: Int,
}

pub spec fn is_template_of(customer: Redacted, section: Text, key: Text, template: Text) -> Bool {
  customer.settings.has(section)
    and customer.settings[section].get(key) is some(value)
    and stands_for(template, value, customer.account)
}

pub spec fn Outline.is_of(self, customer: Redacted) -> Bool {
  every name, section in @templates {
    every key, template in section { is_template_of(customer, name, key, template) }
  }
}

fn outline_of(customer: Redacted, votes: Votes) -> Outline {
  claim names_within(result.templates, customer.settings)
  claim result.is_of(customer)

  var templates: Config = Map()
  for name, section in customer.settings {
    var blanked: Section = Map()
    for key, value in section {
      blanked[key] = votes.template_for(name, key, value, customer.account)
    }

    templates[name] = blanked
  }

  Outline {
    account: customer.account,
    templates,
    withheld: customer.withheld,
    left_out: customer.left_out,
  }
}

pub fn recognize(customers: [Redacted]) -> List<Outline> {
  claim result.size == customers.size
  claim every i, outline in result { names_within(outline.templates, customers[i].settings) }
  claim every i, outline in result { outline.is_of(customers[i]) }

  votes = Votes(customers)
  customers.map(customer => outline_of(customer, votes))
}
