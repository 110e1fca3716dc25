// Finds secrets in edited profiles. Factoring may hide a setting in doubt, but this may not refuse
// a profile for an account's name, or refuse any that factoring made.
import ./apparent { Setting }
import ./blanks { anyone }
import ./config { Config }
import ./customer { Customer }
import ./giveaways { Giveaways }
import ./lines { Line, Location, lines_in }
import ./marked_names { holds_marked, holds_requested }
import ./marks { Marks }
import ./patterns { Patterns }

// A copy in a section's name is that line's mistake, and not one of each setting below it.
fn has_copy(line: Line, giveaways: Giveaways, account: Str) -> Bool {
  giveaways.are_revealed_by(line.place.key else line.place.section, account)
    or giveaways.are_revealed_by(line.value, account)
}

// A profile's keys come before the exceptions, so a key may have moved below an indented header.
fn settings_in_any_order(settings: Config) -> List<Setting> {
  lines_in(settings).flat_map(line => apparent.settings_in(line))
}

pub type Audit {
  patterns: Patterns,
  referred: Set<Location>,  // The generated lines that a secret refers to.
  generated_secrets: Giveaways,
  current_secrets: Giveaways,
  current: Map<Text, Config>,
}

pub fn Audit.new(
  generated: [Customer],
  current: [Customer],
  patterns: Patterns,
  has_profile: fn(Text) -> Bool,
) -> Audit {
  in_generated = generated.map(owner => {
    settings = if has_profile(owner.account) {
      settings_in_any_order(owner.settings)
    } else {
      apparent.settings_of(owner.settings)
    }

    Marks.for_audit(owner, settings, patterns)
  })

  in_current =
    current.map(owner => Marks.for_audit(owner, apparent.settings_of(owner.settings), patterns))
  referred = in_generated.flat_map(marks => {
    marks.by_reference.map(setting => Location { account: marks.account, place: setting.place })
  })

  Audit {
    patterns,
    referred: Set.of(referred),
    generated_secrets: Giveaways(in_generated),
    current_secrets: Giveaways(in_current),
    current: Map.of(current, owner => (copy owner.account, copy owner.settings)),
  }
}

// The current files may have got new secrets since they were factored. Those count only against a
// line that the account doesn't have yet.
fn Audit.is_secret_for(self, template: Line, account: Str) -> Bool {
  line = template.filled(account)
  is_installed = @current.get(account) is some(settings) and line.is_in(settings)
  holds_marked(@patterns, line)
    or has_copy(line, @generated_secrets, account)
    or (not is_installed and has_copy(line, @current_secrets, account))
}

// Takes a line of a profile, and the accounts whose records name that profile.
pub fn Audit.refuses(self, template: Line, members: [Text]) -> Bool {
  if members.any(account => holds_requested(@patterns, template.filled(account))) { return true }

  is_suspect = @is_secret_for(template, anyone)
  if members.is_empty() { return is_suspect }

  // Factoring shares what more than half of the members can show, as when --harmless names theirs.
  hiding = members.count(account => {
    @referred.has(Location { account, place: template.place.filled(account) })
      or (is_suspect and @is_secret_for(template, account))
  })

  2 * hiding >= members.size
}
