// Builds the profile that each group shares.
import ./config { Config }
import ./groups
import ./lines { Line }
import ./outlining { Outline }

// The members are positions in the list of customers.
pub data Profile { name: Text, members: List<Size>, templates: Config }

pub spec fn comes_from(templates: Config, outlines: [Outline]) -> Bool {
  every name, section in templates {
    (any outline in outlines { outline.templates.has(name) }) and every key, template in section {
      any outline in outlines {
        outline.templates.has(name) and outline.templates[name].get(key) == template
      }
    }
  }
}

// Returns the sections and the settings that more than half of the members have.
fn consensus(outlines: [Outline], members: [Size]) -> Config {
  claim comes_from(result, outlines)

  var sections = Map<Text, Int>(), settings = Map<(Text, Text, Text), Int>()
  for member in members {
    for name, section in outlines[member].templates {
      sections.increment(name)
      for key, template in section { settings.increment((name, key, template)) }
    }
  }

  var templates: Config = Map()
  for member in members {
    for name, section in outlines[member].templates {
      if 2 * sections[name] <= members.size { continue }
      edit shared = templates.get_or_insert(name, Map())
      for key, template in section {
        if 2 * settings[(name, key, template)] > members.size { shared[key] = template }
      }
    }
  }

  templates
}

pub spec fn have_distinct_names(profiles: [Profile]) -> Bool {
  every j in 0..profiles.size {
    every i in 0..j { profiles[i].name != profiles[j].name }
  }
}

pub fn build(outlines: [Outline]) -> List<Profile> {
  claim every profile in result { comes_from(profile.templates, outlines) }
  claim have_distinct_names(result)

  var profiles = List<Profile>()
  for i, members in groups.find(outlines) {
    invariant profiles.size == i and every at in 0..i { profiles[at].name == "profile-{at + 1}" }

    profiles.push(Profile {
      name: "profile-{i + 1}",
      members,
      templates: consensus(outlines, members),
    })
  }

  profiles
}

fn Profile.may_share(self, template: Line, outlines: [Outline]) -> Bool {
  not @members.any(member => outlines[member].forbids_sharing(template))
}

// Leaves out what --secret marks for any member, whose secret the others' value might give away.
pub fn Profile.without_marked(self, outlines: [Outline]) -> Profile {
  claim result.name == @name
  claim if comes_from(@templates, outlines) { comes_from(result.templates, outlines) }

  var templates: Config = Map()
  for name, section in @templates {
    if not @may_share(Line.header(name), outlines) { continue }
    var kept = copy section
    kept.retain((key, template) => @may_share(Line.setting(name, key, template), outlines))
    templates[name] = kept
  }

  Profile { name: @name, members: @members, templates }
}
