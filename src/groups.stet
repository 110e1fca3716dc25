// Finds groups of customers with largely the same settings. Each customer starts alone, and the two
// groups that save the most lines by sharing a profile are merged, until no merge saves any.
// A poor grouping would make the exception lists longer, but can't make them wrong.
import ./lines { Line, Place, lines_in }
import ./outlining { Outline }

// How many of a group's members have a line. Lines are numbered, as are their names (a section and
// a key), since every pair of groups is compared.
data Tally { name: Int, line: Int, members: Int }

// Lines that only one customer has can't be shared, so they all get this number.
const unshared = -1

fn Tally.order(self) -> (Int, Int) { (@name, @line) }

// The tallies are in order, and `usual` has the lines that most members have.
type Group { members: List<Size>, tallies: List<Tally>, usual: Set<Int>, saved: Int }

fn Group.new(take members: List<Size>, take tallies: List<Tally>) -> Group {
  var usual = Set<Int>()
  for tally in tallies {
    if tally.is_usual(members.size) { usual.add(tally.line) }
  }

  saved = lines_saved(tallies, members.size)
  Group { members, tallies, usual, saved }
}

fn Tally.is_usual(self, group_size: Int) -> Bool { @line != unshared and 2 * @members > group_size }

// A usual line is written once for all who have it, and each member without its name needs a
// removal.
fn lines_saved(tallies: [Tally], group_size: Int) -> Int {
  var saved = 0
  for same_name in tallies.chunks_by(tally => tally.name) {
    usual = same_name.first_where(tally => tally.is_usual(group_size)) else continue
    removals = group_size - same_name.sum(tally => tally.members)
    saved += usual.members - 1 - removals
  }

  saved
}

fn add_tallies(first: [Tally], second: [Tally]) -> List<Tally> {
  var sum = List<Tally>(), next = 0
  sum.reserve(first.size + second.size)
  for tally in first {
    while next < second.size and second[next].order() < tally.order() {
      sum.push(second[next])
      next += 1
    }

    if next < second.size and second[next].order() == tally.order() {
      sum.push(Tally { ..tally, members: tally.members + second[next].members })
      next += 1
    } else {
      sum.push(tally)
    }
  }

  sum.extend(second[next..])
  sum
}

fn Group.gain_with(self, other: Group) -> Int {
  together = lines_saved(add_tallies(@tallies, other.tallies), @members.size + other.members.size)
  together - @saved - other.saved
}

// Two groups are largely the same if they share at least half of each one's usual lines.
fn Group.is_like(self, other: Group) -> Bool {
  2 * @usual.count(line => other.usual.has(line)) >= max(@usual.size, other.usual.size)
}

fn single_groups(outlines: [Outline]) -> List<Group> {
  var holders = Map<Line, Int>(), names = Map<Place, Int>(), groups = List<Group>()
  for outline in outlines {
    for line in lines_in(outline.templates) {
      holders.increment(line)
      names.increment(line.place)
    }
  }

  for member, outline in outlines {
    var tallies = List<Tally>()
    for line in lines_in(outline.templates) {
      name = names.position(line.place) else panic("every name was counted")

      // A name that nobody else has never affects a saving, and would slow down a large group.
      if names.value_at(name) == 1 { continue }
      number = holders.position(line) else panic("every line was counted")
      tallies.push(Tally {
        name,
        line: if holders[line] > 1 { number } else { unshared },
        members: 1,
      })
    }

    tallies.sort_by(tally => tally.order())
    groups.push(Group([member], tallies))
  }

  groups
}

// A group's best merge, among the groups that there were when it was worked out.
data Offer { group: Int, partner: Int, gain: Int }

fn best_offer(groups: Map<Int, Group>, id: Int) -> Offer? {
  group = groups[id]
  var best: Offer? = none
  for partner, other in groups {
    if partner == id { continue }
    gain = group.gain_with(other)
    if gain > (best?.gain else 0) and group.is_like(other) {
      best = Offer { group: id, partner, gain }
    }
  }

  best
}

// Returns each group's positions in `outlines`, largest group first. A customer that's like no
// other is in none.
pub fn find(outlines: [Outline]) -> List<List<Size>> {
  var groups = Map<Int, Group>(), next_id = outlines.size
  for id, group in single_groups(outlines) { groups[id] = group }

  var offers = groups.keys().filter_map(id => best_offer(groups, id))
  while offers.find_max_by(offer => offer.gain) is some(at) {
    offer = offers.remove(at)
    if not groups.has(offer.group) { continue }

    // If the partner has been merged with another group meanwhile, this one just offers again.
    var id = offer.group
    if groups.swap_remove(offer.partner) is some(partner) {
      group = groups.swap_remove(id) else panic("a group isn't its own partner")
      id = next_id
      next_id += 1
      groups[id] =
        Group(group.members + partner.members, add_tallies(group.tallies, partner.tallies))
    }

    // The new offer goes first, so that it wins a tie with those that may be out of date.
    if best_offer(groups, id) is some(renewed) { offers.insert(0, renewed) }
  }

  shared = groups.filter_map((_, group) => if group.members.size > 1 {
    group.members.sorted()
  } else {
    none
  })

  shared.sorted_by(members => (-members.size, members[0]))
}
