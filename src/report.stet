// Writes the report. It's given only outlines and profiles, which hold no secrets.
import json
import printf
import ./blanks { Outline }
import ./deviations { Deviation, Percent, State }
import ./profiles { Profile }

// A profile this small may itself be a fix that was copied, so its members are named.
const max_named_members = 5

fn accounts_of(outlines: [Outline], members: [Size]) -> Text {
  members.map(member => copy outlines[member].account).join(", ")
}

fn profile_lines(outlines: [Outline], shared: [Profile]) -> List<Text> {
  var lines: List<Text> = ["Profiles"]
  for profile in shared {
    members = if profile.members.size <= max_named_members {
      accounts_of(outlines, profile.members)
    } else {
      "{profile.members.size} customers"
    }

    lines.push("  {profile.name}: {members}")
  }

  alone = List
    .filled_by(outlines.size, i => Size(i))
    .filter(i => not shared.any(profile => profile.members.has(i)))
  if not alone.is_empty() {
    lines.push("  no profile, and so not compared: {accounts_of(outlines, alone)}")
  }

  lines
}

fn describe(state: State) -> Text {
  match state {
    :absent => "absent"
    :present => "present"
    :value("") => "empty"
    :value(template) => json.quote(template)
  }
}

fn deviation_line(deviation: Deviation) -> Text {
  key = if deviation.key is some(name) { " {name}" } else { "" }
  found = "{describe(deviation.state)} ({deviation.holders} of {deviation.compared})"
  usual = "{describe(deviation.usual)} ({deviation.usual_holders})"
  "    [{deviation.section}]{key} is {found}, but usually {usual}"
}

fn deviation_lines(outlines: [Outline], shared: [Profile], percent: Percent) -> List<Text> {
  var lines = List<Text>()
  for profile in shared {
    found =
      deviations.in_group(outlines, profile.members, percent).sorted_by(each => each.account[..])
    for of_account in found.chunks_by(each => each.account[..]) {
      lines.push("  {of_account[0].account} ({profile.name})")
      lines.append(of_account.map(deviation => deviation_line(deviation)))
    }
  }

  if lines.is_empty() { return ["There are no rare deviations."] }
  ["Rare deviations, which may be forgotten temporary fixes"] + lines
}

pub fn write(outlines: [Outline], shared: [Profile], percent: Percent) -> Text uses nothing {
  var lines = profile_lines(outlines, shared) + [""] + deviation_lines(outlines, shared, percent)
  lines.append(["", "Secret settings weren't compared."])
  withheld = outlines.sum(outline => outline.withheld.size)
  if withheld > 0 {
    lines.push("Other values left out for containing a secret: {withheld}")
  }

  lines.map(line => "{printf.replace_control_chars(line)}\n").join("")
}
