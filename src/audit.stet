// Finds secrets in edited profiles. Factoring may hide a setting in doubt, but this may not refuse
// a profile for an account's name, or refuse any that factoring made.
import ./apparent { Setting }
import ./blanks { anyone }
import ./config { Config }
import ./customer { Customer }
import ./lines { Line, Place, line_at, lines_in }
import ./patterns { Patterns }
import ./references
import ./scanning
import ./search { Search }
import ./secrets
import ./words { has_word_around }

// A copy in a section's name is that line's mistake, and not one of each setting below it.
fn has_copy(line: Line, giveaways: Search, account: Str) -> Bool {
  secrets.reveals(line.place.key else line.place.section, giveaways, account)
    or secrets.reveals(line.value, giveaways, account)
}

// The account `pass` is in `password` only by chance.
fn without_account(name: Str, account: Str) -> Text {
  if has_word_around(name, account) { name } else { name.replace(account, anyone) }
}

// Whether a marked setting would also be marked if its customer had another name.
fn is_marked_for_anyone(setting: Setting, owner: Customer) -> Bool {
  if setting.form is :keyless and scanning.names_mysql(owner.account) {
    line = line_at(owner.settings, setting.place).replace(owner.account, anyone)
    return apparent.settings_in(line).any(other => other.form is :keyless)
  }

  secrets.marks_setting(
    Patterns {},
    Setting {
      ..setting,
      header: without_account(setting.header, owner.account),
      key: without_account(setting.key, owner.account),
      place: Place { section: without_account(setting.place.section, owner.account) },
    },
  )
}

// The texts that would give some files' secrets away, and the account and place of each setting
// that a secret refers to.
data Found { giveaways: List<Text> = [], referred: Set<(Text, Place)> = Set() }

fn Found.add(edit self, owner: Customer, settings: [Setting], patterns: Patterns) {
  marked = settings.filter(setting => {
    secrets.marks_setting(patterns, setting)
      and (secrets.is_requested(setting, patterns) or is_marked_for_anyone(setting, owner))
  })

  referred = references.follow(marked, settings)
  @giveaways.append(secrets.giveaways_among(marked + referred, owner.account))
  for setting in referred { @referred.add((owner.account, setting.place)) }
}

// A profile's keys come before the exceptions, so a key may have moved below an indented header.
fn settings_in_any_order(settings: Config) -> List<Setting> {
  lines_in(settings).flat_map(line => apparent.settings_in(line))
}

pub type Audit {
  patterns: Patterns,
  referred: Set<(Text, Place)>,
  generated_secrets: Search,
  current_secrets: Search,
  current: Map<Text, Config>,
}

pub fn Audit.new(
  generated: [Customer],
  current: [Customer],
  patterns: Patterns,
  has_profile: fn(Text) -> Bool,
) -> Audit {
  var in_generated = Found {}, in_current = Found {}
  for owner in generated {
    settings = if has_profile(owner.account) {
      settings_in_any_order(owner.settings)
    } else {
      apparent.settings_of(owner.settings)
    }

    in_generated.add(owner, settings, patterns)
  }

  for owner in current {
    in_current.add(owner, apparent.settings_of(owner.settings), patterns)
  }

  Audit {
    patterns,
    referred: in_generated.referred,
    generated_secrets: Search(in_generated.giveaways),
    current_secrets: Search(in_current.giveaways),
    current: Map.of(current, owner => (copy owner.account, copy owner.settings)),
  }
}

// The current files may have got new secrets since they were factored. Those count only against a
// line that the account doesn't have yet.
fn Audit.is_secret_for(self, template: Line, account: Str) -> Bool {
  line = template.filled(account)
  is_installed = @current.get(account) is some(settings) and line.is_in(settings)
  secrets.holds_marked(@patterns, line)
    or has_copy(line, @generated_secrets, account)
    or (not is_installed and has_copy(line, @current_secrets, account))
}

// Takes a line of a profile, and the accounts whose records name that profile.
pub fn Audit.refuses(self, template: Line, members: [Text]) -> Bool {
  if members.any(account => secrets.holds_requested(@patterns, template.filled(account))) {
    return true
  }

  is_suspect = @is_secret_for(template, anyone)
  if members.is_empty() { return is_suspect }

  // Factoring shares what more than half of the members can show, as when --harmless names theirs.
  hiding = members.count(account => {
    @referred.has((account, template.place.filled(account)))
      or (is_suspect and @is_secret_for(template, account))
  })

  2 * hiding >= members.size
}
