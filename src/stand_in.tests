import ./scenes { in_march, in_on, march }

// The buddy is away on Tuesday the 9th and Thursday the 11th.
fn for_tuesday(others: [Availability], hire_counts: [(Text, Int)] = []) -> Text? {
  suggest(others, "Maya", march(9), [march(9), march(11)], Map.of(hire_counts, it => it))?.name
}

test "standing in for fewer new hires counts for more than any preference" {
  busy = Availability { ..in_on("Bo", [:tuesday]), commitments: [in_march(1, 9)] }
  both = [in_on("Ann", [:tuesday, :thursday]), busy]
  expect for_tuesday(both, [("Ann", 1)]) == "Bo"
  expect for_tuesday(both, [("Ann", 2), ("Bo", 1)]) == "Bo"
  expect for_tuesday(both, [("Ann", 1), ("Bo", 1)]) == "Ann"
}

test "someone who can cover more of the buddy's days away is preferred" {
  expect for_tuesday([
    in_on("Ann", [:monday, :tuesday, :friday]),
    in_on("Bo", [:tuesday, :thursday]),
  ]) == "Bo"
}

test "someone with no new hire of their own is preferred" {
  busy = Availability { ..in_on("Ann", [:tuesday, :thursday]), commitments: [in_march(1, 9)] }
  expect for_tuesday([busy, in_on("Bo", [:tuesday])]) == "Bo"
  expect for_tuesday([busy, in_on("Bo", [:thursday])]) == "Ann"
}

test "nobody is suggested if nobody is in" {
  on_leave = Availability { ..in_on("Ann", [:tuesday]), time_off: [in_march(9, 9)] }
  expect for_tuesday([on_leave, in_on("Bo", [:thursday])]) is none
}
