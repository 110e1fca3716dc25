import ./samples { fleet, outlines_of }

// Takes all of the files as one group.
fn found_in(files: [(Int, Str)], percent: Percent = 5) -> List<Text> {
  outlines = outlines_of(fleet(files))
  in_group(outlines, List.filled_by(outlines.size, i => Size(i)), percent).map(
    found => "{found.accounts.join(" ")} {found.place.key else found.place.section} {state_text(found.state)}"
  )
}

fn state_text(state: State) -> Text {
  if state is :value(template) { "={template}" } else { "{state}" }
}

test "a changed, an empty, a missing and an added key are told apart" {
  expect found_in([(1, "[s] a=2"), (1, "[s] a="), (1, "[s]"), (1, "[s] a=1 b="), (8, "[s] a=1")])
    == ["c0 a =2", "c1 a =", "c2 a absent", "c3 b ="]
}

test "a whole section is one deviation" {
  expect found_in([(1, "[t] a=1 b=1"), (3, "[s] a=1 b=1")]) == ["c0 t present", "c0 s absent"]
}

test "a value is rare up to the percentage, or if only one has it" {
  expect found_in([(2, "[s] a=2"), (38, "[s] a=1")]) == ["c0 c1 a =2"]
  expect found_in([(2, "[s] a=2"), (37, "[s] a=1")]).is_empty()
  expect found_in([(2, "[s] a=2"), (6, "[s] a=1")], 25) == ["c0 c1 a =2"]
  expect found_in([(1, "[s] a=2"), (2, "[s] a=1")], 0) == ["c0 a =2"]
}

test "of two that differ, neither deviates" {
  expect found_in([(1, "[s] a=1"), (1, "[s] a=2")]).is_empty()
}

test "a rare value stands out among several common ones" {
  expect found_in([(1, "[s] a=9"), (5, "[s] a=1"), (5, "[s] a=2")]) == ["c0 a =9"]
}

test "a setting that varies by customer isn't reported" {
  expect found_in([(1, "[s] id=1"), (1, "[s] id=2"), (1, "[s] id=3"), (2, "[s] id=4")]).is_empty()
}

test "a secret isn't reported, and a withheld copy isn't called absent" {
  expect found_in([(1, "[s] token=sesam1 url=x:sesam1"), (5, "[s] token=other1 url=x")]).is_empty()
}

test "a key that only one customer's password refers to isn't called absent" {
  expect found_in([(1, "[s] base=1 password=%(base)s"), (1, "[s] base=2"), (5, "[s] base=3")])
    == ["c1 base =2"]
}

test "neither of two names that fill in alike is absent, whichever comes first" {
  line = each("[v-NAME] a=1", "NAME=1")
  (twin, is_first) = (each(0, 3), each(true, false))
  files = List.filled_by(4, i => {
    numbers = Set.of(if is_first { [twin, i] } else { [i, twin] })
    "[s] " + numbers.map(number => line.replace("NAME", "c{number}")).join(" ")
  })

  expect found_in(files.map(text => (1, text[..]))).is_empty()
}

test "an earlier customer's section that was left in a copy is reported" {
  expect found_in([(1, "[v-c0]"), (2, "[v-c1]")]) == [`c2 v-{account} absent`, "c2 v-c1 present"]
}

test "a withheld setting isn't called absent where its names have blanks" {
  expect found_in([(1, "[c0] c0=pwd=x"), (1, "[c1] c1=1"), (1, "[c2] c2=1")]).is_empty()
}

test "a withheld key still shows that it's an account name by chance" {
  expect found_in([(1, "[s] c0=1"), (3, "[s] c0=pwd=x")]).is_empty()
}
