// Makes templates and fills them in. A template is a text in which `{account}` is the blank for the
// account name, and other braces are doubled, as for Python's str.format.
import ./config { Config, Section }

pub const blank = `{account}`

// Stands in for any account. It's a letter, but is in no built-in word.
pub const anyone = "ŋ"

pub fn escape(text: Str) -> Text { text.replace(`{`, `{{`).replace(`}`, `}}`) }

pub fn with_all_blanks(text: Str, account: Str) -> Text {
  text.split_text(account).map(part => escape(part)).join(blank)
}

pub fn fill_text(template: Str, account: Str) -> Text {
  if not template.has('{') and not template.has('}') { return template }
  pieces = template.split_text(`{{`).map(piece => {
    piece.split_text(blank).map(part => part.replace(`}}`, `}`)).join(account)
  })

  pieces.join(`{`)
}

// Finds the first brace that's neither doubled nor part of the blank.
pub fn find_stray_brace(template: [u8]) -> Int? {
  var at = 0
  while at < template.size {
    match template[at..] {
      ['{', '{', ..] | ['}', '}', ..] => at += 2
      ['{', ..] if template[at..].starts_with(blank) => at += blank.size
      ['{' | '}', ..] => return at
      else => at += 1
    }
  }

  none
}

// The template was made from the text, or else gives that text when it's filled in.
pub spec fn stands_for(template: Text, text: Text, account: Text) -> Bool {
  opaque
  template == with_all_blanks(text, account) or fill_text(template, account) == text
}

// If two names fill in alike, the first is used, and the second is ignored with all that it holds.
pub fn fill(templates: Config, account: Str) -> Config {
  var settings: Config = Map()
  for name, section in templates {
    var filled: Section = Map()
    for key, template in section {
      _ = filled.get_or_insert(fill_text(key, account), fill_text(template, account))
    }

    _ = settings.get_or_insert(fill_text(name, account), filled)
  }

  settings
}
