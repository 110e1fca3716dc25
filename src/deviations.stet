// Finds the settings in which a few members of a group differ from the rest.
import ./config { line_count, lines_in_common }
import ./lines { Place, State }
import ./outlining { Gap, Outline }
import ./profiles { Profile }

// Its texts are templates.
pub data Deviation {
  place: Place,
  state: State,
  accounts: List<Text>,
  usual: State,
  usual_holders: Int,
  compared: Int,
}

// Above a quarter, `rare_among` would take the setting to vary by customer.
pub type Percent = Int where 0 <= it <= 25
pub const default_percent: Percent = 5

fn is_rare(holders: Int, compared: Int, percent: Percent) -> Bool {
  holders <= max(1, compared * percent / 100)
}

// Takes the accounts that hold each state of one section or key.
fn rare_among(holders: Map<State, List<Text>>, place: Place, percent: Percent) -> List<Deviation> {
  states = holders.entry_list()
  usual = states.max_by(state => state.value.size) else return []
  compared = states.sum(state => state.value.size)
  rare = states.filter(state => is_rare(state.value.size, compared, percent))

  // If many have a value of their own, as with a customer number, then none of them stands out.
  if rare.size == states.size or rare.sum(state => state.value.size) > compared.ceil_div(4) {
    return []
  }

  rare.map(state => Deviation {
    place,
    state: state.key,
    accounts: state.value,
    usual: usual.key,
    usual_holders: usual.value.size,
    compared,
  })
}

// Returns the keys of each section that any member has.
fn names_in(outlines: [Outline], members: [Size]) -> Map<Text, Set<Text>> {
  var names = Map<Text, Set<Text>>()
  for member in members {
    for section, templates in outlines[member].templates {
      names.get_or_insert(section, Set()).extend(templates.keys())
    }
  }

  names
}

// Returns none for a key of a missing section, which is reported once and not for each of its keys.
fn state_of(outline: Outline, place: Place) -> State? {
  key = place.key else return if outline.templates.has(place.section) { :present } else { :absent }
  templates = try outline.templates.get(place.section)
  if templates.get(key) is some(template) { :value(template) } else { :absent }
}

fn holders_of(outlines: [Outline], members: [Size], place: Place) -> Map<State, List<Text>> {
  var holders = Map<State, List<Text>>(), namesakes = List<Text>(), compared = 0
  for member in members {
    outline = outlines[member]
    state = state_of(outline, place) else continue
    gap: Gap? = if state is :absent { outline.gap_at(place) } else { none }
    match gap {
      some(:hidden) => continue
      some(:namesake) => namesakes.push(outline.account)
      some(:absent) | none => holders.get_or_insert(state, []).push(outline.account)
    }

    compared += 1
  }

  // Those with a namesake are never reported, but they count among a majority that lacks the name.
  // So anna's own [vhost anna] doesn't excuse the one that was left in bert's copy.
  if edit holders.get(:absent) is some(lacking) and 2 * (lacking.size + namesakes.size) > compared {
    lacking.append(namesakes)
  }

  holders
}

fn in_group(outlines: [Outline], members: [Size], percent: Percent) -> List<Deviation> {
  var found = List<Deviation>()
  for section, keys in names_in(outlines, members) {
    for key in [none] + keys.map(key => some(copy key)) {
      place = Place { section, key }
      found.append(rare_among(holders_of(outlines, members, place), place, percent))
    }
  }

  found
}

// Returns the candidate that differs from the profile in the fewest lines, if they're largely the
// same.
fn nearest(profile: Profile, candidates: [Profile]) -> Profile? {
  size = line_count(profile.templates)
  other = try candidates.min_by(candidate => {
    line_count(candidate.templates) - 2 * lines_in_common(profile.templates, candidate.templates)
  })

  in_common = lines_in_common(profile.templates, other.templates)
  if 2 * in_common >= max(size, line_count(other.templates)) { other } else { none }
}

// `base` is the larger profile whose members were compared too, if there was one.
pub data Finding { profile: Text, base: Text?, deviation: Deviation }

fn Deviation.subject(self) -> (Place, State) { (@place, @state) }

// A fix that was copied often enough gets a profile of its own, in which it's the usual setting. So
// a profile that's rare beside a like one is compared with that too. The largest have to come
// first.
pub fn find(outlines: [Outline], shared: [Profile], percent: Percent) -> List<Finding> {
  var found = List<Finding>(), bases = List<Profile>()
  for profile in shared {
    var own = in_group(outlines, profile.members, percent)
    size = profile.members.size
    if nearest(profile, bases) is some(base) and is_rare(size, size + base.members.size, percent) {
      accounts = Set.of(profile.members.map(member => copy outlines[member].account))
      for deviation in in_group(outlines, profile.members + base.members, percent) {
        if not deviation.accounts.any(account => accounts.has(account)) { continue }
        own.retain(other => other.subject() != deviation.subject())
        found.push(Finding { profile: profile.name, base: base.name, deviation })
      }
    } else {
      bases.push(profile)
    }

    for deviation in own {
      found.push(Finding { profile: profile.name, base: none, deviation })
    }
  }

  found
}
