// Writes the report. It's given only outlines, profiles and outcomes, which hold no secrets.
import printf
import ./deviations { Deviation, Percent }
import ./disclosure { Disclosure }
import ./outlining { Outline }
import ./profiles { Profile }
import ./unexpected { Outcome }
import ./wording { describe, label, listed }

// A profile this small may itself be a fix that was copied, so its members are named.
const max_named_members = 5

fn accounts_of(outlines: [Outline], members: [Size]) -> Text {
  members.map(member => copy outlines[member].account).join(", ")
}

fn profile_lines(outlines: [Outline], shared: [Profile]) -> List<Text> {
  var lines: List<Text> = ["Profiles"]
  for profile in shared {
    members = if profile.members.size <= max_named_members {
      accounts_of(outlines, profile.members)
    } else {
      "{profile.members.size} customers"
    }

    lines.push("  {profile.name}: {members}")
  }

  alone = List
    .filled_by(outlines.size, i => Size(i))
    .filter(i => not shared.any(profile => profile.members.has(i)))
  if not alone.is_empty() {
    lines.push("  no profile, and so not compared: {accounts_of(outlines, alone)}")
  }

  lines
}

fn deviation_line(deviation: Deviation) -> Text {
  found = "{describe(deviation.state)} ({deviation.accounts.size} of {deviation.compared})"
  usual = "{describe(deviation.usual)} ({deviation.usual_holders})"
  "    {label(deviation.place)} is {found}, but usually {usual}"
}

// The rarest come first, since a change that was copied many times is likelier to be meant.
fn deviation_lines(outlines: [Outline], shared: [Profile], percent: Percent) -> List<Text> {
  var found = deviations.find(outlines, shared, percent)
  if found.is_empty() { return ["There are no rare deviations."] }
  found.sort_by(finding => finding.deviation.accounts.size)

  var lines: List<Text> = ["Rare deviations, which may be forgotten temporary fixes"]
  for finding in found {
    base = if finding.base is some(name) { ", compared with {name}" } else { "" }
    lines.push("  {finding.deviation.accounts.join(", ")} ({finding.profile}{base})")
    lines.push(deviation_line(finding.deviation))
  }

  lines
}

fn disclosure_line(disclosure: Disclosure) -> Text {
  (expected, found) = match disclosure {
    :shown(setting, state) => (setting, "is {describe(state)}")
    :withheld(setting) => (setting, "holds a secret")
    :secret(number) => return "--expect number {number} isn't met, and involves a secret"
  }

  printf.replace_control_chars(
    "[{expected.section}] {expected.key} {found}, but should be {describe(:value(expected.value))}"
  )
}

fn unexpected_lines(outcomes: [Outcome]) -> List<Text> {
  if outcomes.all(outcome => outcome.entries.is_empty()) {
    return ["Every setting is as expected."]
  }

  var lines: List<Text> = ["Unexpected settings"]
  for outcome in outcomes {
    entries = outcome.entries.map(
      (disclosure, accounts) => (accounts.size, disclosure_line(disclosure), listed(accounts))
    )
    for (_, line, accounts) in entries.sorted() { lines.append(["  {accounts}", "    {line}"]) }
  }

  lines
}

pub fn write(outlines: [Outline], shared: [Profile], percent: Percent, outcomes: [Outcome]) -> Text
    uses nothing {
  var lines = profile_lines(outlines, shared) + [""] + deviation_lines(outlines, shared, percent)
  if not outcomes.is_empty() { lines.append([""] + unexpected_lines(outcomes)) }
  lines.append(["", "Secret settings weren't compared."])
  left_out = outlines.sum(outline => outline.left_out)
  if left_out > 0 {
    lines.push("Other values left out for containing a secret: {left_out}")
  }

  lines.map(line => "{printf.replace_control_chars(line)}\n").join("")
}
