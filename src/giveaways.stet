// Searches for copies of secrets. Since the files were copied, one customer's password may be in
// another's connection string.
import unicode
import ./apparent { Setting }
import ./lines { Line }
import ./marks { Marks }
import ./search { Search }
import ./spellings
import ./words { is_distinctive, min_searched_bytes }

// Returns the texts that would give a secret away. One that could be anywhere by chance is searched
// for only as the password in a URL.
fn giveaways_of(value: Str, account: Str) -> List<Text> {
  claim every text in result { text.size >= min_searched_bytes }
  claim if is_distinctive(value, account) { result.has(value) }

  written = spellings.of(value)
  exact =
    written.map(secret => if is_distinctive(secret, account) { copy secret } else { ":{secret}@" })
  similar = written
    .filter(
      secret => is_distinctive(secret, account) and not unicode.equals_no_case(secret, account)
    )
    .flat_map(secret => spellings.likenesses_of(secret, account))
  (exact + similar).filter(text => text.size >= min_searched_bytes)
}

fn giveaways_among(marked: [Setting], account: Str) -> List<Text> {
  claim every text in result { text.size >= min_searched_bytes }
  claim every setting in marked {
    if is_distinctive(setting.value, account) { result.has(setting.value) }
  }

  var found = List<Text>()
  for setting in marked { found.append(giveaways_of(setting.value, account)) }

  found
}

// The value of each marked setting is among the texts, unless it could be anywhere by chance.
spec fn lists_secrets_of(texts: [Text], marks: Marks) -> Bool {
  (every setting in marks.by_name {
    if is_distinctive(setting.value, marks.account) { texts.has(setting.value) }
  })
    and every setting in marks.by_reference {
      if is_distinctive(setting.value, marks.account) { texts.has(setting.value) }
    }
}

pub type Giveaways { search: Search }

pub spec fn Giveaways.include(self, text: Text) -> Bool { @search.texts.has(text) }

pub spec fn Giveaways.cover(self, marks: Marks) -> Bool { lists_secrets_of(@search.texts, marks) }

pub fn Giveaways.new(files: [Marks]) -> Giveaways {
  claim every marks in files { result.cover(marks) }

  var texts = List<Text>()
  for marks in files {
    texts.append(giveaways_among(marks.by_name, marks.account))
    texts.append(giveaways_among(marks.by_reference, marks.account))
  }

  Giveaways { search: Search(texts) }
}

pub spec fn Giveaways.occur_in(self, text: Text) -> Bool {
  any giveaway in @search.texts { text.contains(giveaway) }
}

// Takes a text of that account's.
pub fn Giveaways.are_revealed_by(self, text: Text, account: Str) -> Bool {
  claim result or not @occur_in(text)

  @search.finds_any_in(text)
    or spellings.readings_of(text).any(reading => @search.finds_any_in(reading))
    or spellings.likenesses_of(text, account).any(likeness => @search.finds_any_in(likeness))
}

pub fn Giveaways.are_in(self, line: Line, account: Str) -> Bool {
  line.any_text(text => @are_revealed_by(text, account))
}
