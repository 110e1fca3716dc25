import ./samples { config_of, customers_with, fleet, outlines_of }

fn groups_in(files: [(Int, Str)]) -> List<List<Size>> { find(outlines_of(fleet(files))) }

const shop = "[s] a=1 b=1 c=1 d=1 e=1"

test "there's no group of fewer than two" {
  expect groups_in([]).is_empty() and groups_in([(1, shop)]).is_empty()
  expect groups_in([(3, "")]).is_empty()
}

test "a small change stays in its group, and an unrelated file stays out" {
  expect groups_in([(1, "[s] a=1 x=1 y=1"), (3, shop), (1, "[s] a=2 b=1 c=1 d=1 e=1")])
    == [[1, 2, 3, 4]]
}

test "a change that many share gets a group of its own" {
  expect groups_in([(4, shop), (5, "[s] a=2 b=2 c=1 d=1 e=1")]) == [[4, 5, 6, 7, 8], [0, 1, 2, 3]]
}

test "account names don't keep customers apart" {
  expect groups_in([
    (1, "[s] a=/c0 b=/c0 c=/c0"),
    (2, "[s] a=1 b=1 c=1"),
    (1, "[s] a=/c3 b=/c3 c=/c3"),
  ]) == [[0, 3], [1, 2]]
}

test "no customer is in two groups" (files: List<List<samples.SampleLine>>) {
  found = find(outlines_of(customers_with(files.map(lines => config_of(lines)))))
  members = found.flat_map(group => copy group)
  expect Set.of(members).size == members.size and members.all(member => member < files.size)
}

test "planted groups are found despite a change in every file" (changes: [u8; 24]) {
  files = List.filled_by(changes.size, i => {
    var section: Map<Text, Text> = Map()
    for key in 0..20 {
      section["k{key}"] = if key < 8 { "plan {i % 3}" } else { "common" }
    }

    section["k{changes[i] % 24}"] = "fix {i}"
    Map.of_pairs([(copy "s", section)])
  })

  expect find(outlines_of(customers_with(files)))
    == List.filled_by(3, plan => List.filled_by(8, i => Size(3 * i + plan)))
}
