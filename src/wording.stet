// The wording that the report and the printed changes share.
import json
import printf
import ./lines { Place, State }

pub fn label(place: Place) -> Text {
  if place.key is some(key) { "[{place.section}] {key}" } else { "[{place.section}]" }
}

pub fn describe(state: State) -> Text {
  match state {
    :absent => "absent"
    :present => "present"
    :value("") => "empty"
    :value(template) => json.quote(template)
  }
}

pub fn listed(accounts: [Text]) -> Text {
  printf.replace_control_chars(accounts.sorted().join(", "))
}
