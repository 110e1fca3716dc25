// Recognizes names and values that differ only by the account name, and turns them into templates.
import ./blanks { fill_text, stands_for }
import ./config { Config, Section }
import ./lines { Line, Place, State, state_at }
import ./redaction { Redacted }

// Where a text stands. The section and the key are themselves templates.
type Slot = section_name | key_in(Text) | value_of(Text, Text)

// For each slot, how many customers each template fits. It leaves out those that fit just one.
type Votes { by_slot: Map<Slot, Map<Text, Int>> = Map() }

fn Votes.add(edit self, slot: Slot, text: Str, account: Str) {
  edit counts = @by_slot.get_or_insert(slot, Map())
  counts.increment(blanks.escape(text))
  if text.contains(account) { counts.increment(blanks.with_all_blanks(text, account)) }
}

fn Votes.drop_unshared(edit self) {
  for _, edit counts in @by_slot { counts.retain((_, count) => count > 1) }
}

// Sections are settled first, then keys and then values, since each decides the next one's slot.
fn Votes.new(customers: [Redacted]) -> Votes {
  var votes = Votes {}
  for customer in customers {
    for name, _ in customer.settings { votes.add(:section_name, name, customer.account) }
  }

  votes.drop_unshared()
  for customer in customers {
    names = votes.templates_for(:section_name, customer.settings.keys(), customer.account)
    for name, section in customer.settings {
      for key, _ in section { votes.add(:key_in(names[name]), key, customer.account) }
    }

    for place in customer.withheld_keys() {
      if place.key is some(key) {
        votes.add(:key_in(names[place.section]), key, customer.account)
      }
    }
  }

  votes.drop_unshared()
  for customer in customers {
    names = votes.templates_for(:section_name, customer.settings.keys(), customer.account)
    for name, section in customer.settings {
      keys = votes.templates_for(:key_in(names[name]), section.keys(), customer.account)
      for key, value in section {
        votes.add(:value_of(names[name], keys[key]), value, customer.account)
      }
    }
  }

  votes.drop_unshared()
  votes
}

// An account name may be in a text by chance, as "www" is in /var/www/www. So the template that
// most customers agree on decides which occurrences are blanks.
fn Votes.templates_for(self, slot: Slot, texts: [Text], account: Text) -> Map<Text, Text> {
  claim every text, template in result { stands_for(template, text, account) }

  var best = Map<Text, Text>(), most = Map<Text, Int>()
  for text in texts { best[text] = blanks.with_all_blanks(text, account) }
  if not texts.any(text => text.contains(account)) { return best }

  for template, count in @by_slot[slot] {
    text = fill_text(template, account)
    if best.has(text) and count > (most.get(text) else 0) {
      best[text] = template
      most[text] = count
    }
  }

  best
}

// A customer in the form in which it's compared with others: no secrets, and only templates.
pub type Outline {
  pub readonly account: Text,
  pub readonly templates: Config,
  pub readonly left_out: Int,
  customer: Redacted,
}

// Returns the templates of a real place, or none if it's absent or hidden. The templates are in the
// order of the settings.
pub fn Outline.with_blanks(self, place: Place) -> Place? {
  at = try @customer.settings.position(place.section)
  section = @templates.key_at(at)
  key = place.key else return Place { section }
  position = try @customer.settings.value_at(at).position(key)
  Place { section, key: @templates.value_at(at).key_at(position) }
}

// Returns what may be shown at a real place of the customer's whole file, or none if there's a
// secret.
pub fn Outline.shown_at(self, place: Place, whole: Config) -> State? {
  if state_at(whole, place) is :absent { return :absent }
  state_at(@templates, try @with_blanks(place))
}

// A namesake is another name that fills in alike.
pub type Gap = absent | hidden | namesake

// Says why the templates have nothing at a place.
pub fn Outline.gap_at(self, template: Place) -> Gap {
  place = template.filled(@account)
  if @customer.settings.get(place.section) is some(section) {
    key = place.key else return :namesake
    if section.has(key) { return :namesake }
  }

  if @customer.may_hide(place) { :hidden } else { :absent }
}

pub fn Outline.forbids_sharing(self, template: Line) -> Bool {
  @customer.forbids_sharing(template.filled(@account))
}

pub spec fn is_section_of(customer: Redacted, section: Text) -> Bool {
  opaque
  any name, _ in customer.settings { stands_for(section, name, customer.account) }
}

pub spec fn is_template_of(customer: Redacted, section: Text, key: Text, template: Text) -> Bool {
  opaque
  any name, settings in customer.settings {
    stands_for(section, name, customer.account)
      and is_setting_in(settings, key, template, customer.account)
  }
}

spec fn is_setting_in(section: Section, key: Text, template: Text, account: Text) -> Bool {
  opaque
  any name, value in section {
    stands_for(key, name, account) and stands_for(template, value, account)
  }
}

pub spec fn Outline.is_of(self, customer: Redacted) -> Bool {
  every name, section in @templates {
    is_section_of(customer, name)
      and every key, template in section { is_template_of(customer, name, key, template) }
  }
}

// Takes the template of the section's name.
fn Votes.blanked(self, name: Text, section: Section, account: Text) -> Section {
  claim every key, template in result { is_setting_in(section, key, template, account) }

  keys = @templates_for(:key_in(name), section.keys(), account)
  var blanked: Section = Map()
  for key, value in section {
    blanked[keys[key]] = @templates_for(:value_of(name, keys[key]), [value], account)[value]
  }

  blanked
}

fn outline_of(customer: Redacted, votes: Votes) -> Outline {
  claim result.is_of(customer)

  names = votes.templates_for(:section_name, customer.settings.keys(), customer.account)
  var templates: Config = Map()
  for name, section in customer.settings {
    templates[names[name]] = votes.blanked(names[name], section, customer.account)
  }

  Outline { account: customer.account, templates, left_out: customer.left_out, customer }
}

pub fn recognize(customers: [Redacted]) -> List<Outline> {
  claim result.size == customers.size
  claim every i, outline in result { outline.is_of(customers[i]) }

  votes = Votes(customers)
  customers.map(customer => outline_of(customer, votes))
}
