import ../share/weekdays { Weekday }
import ./scenes { in_march, in_on, march }

// That's March 8, 9, 11, 15, 16, 18, 22, 23, 25 and 29.
fn ranked(buddies: [Availability]) -> List<Text> {
  plan = Plan { start: march(8), weekdays: [:monday, :tuesday, :thursday] }
  rank(buddies, plan, ClosedDays {}).map(buddy => buddy.name)
}

test "being there on day one alone beats sharing all the other nine" {
  only_first = Availability { ..in_on("Zed", [:monday]), time_off: [in_march(9, 31)] }
  all_but_first = Availability { ..in_on("Ann", Weekday.all), time_off: [in_march(1, 8)] }
  expect ranked([all_but_first, only_first]) == ["Zed", "Ann"]
}

test "shared days decide next, and other days don't count" {
  buddies = [
    in_on("Ann", [:wednesday, :friday]),
    in_on("Bo", [:monday, :wednesday, :friday]),
    in_on("Cy", [:tuesday, :thursday]),
    in_on("Di", [:monday, :tuesday]),
  ]
  expect ranked(buddies) == ["Di", "Bo", "Cy", "Ann"]
}

test "a tie goes to whoever is free, then to whoever has had fewer new hires, then by name" {
  buddies = [
    Availability { ..in_on("Ann", [:monday]), commitments: [in_march(29, 31)] },
    Availability { ..in_on("Bo", [:monday]), commitments: [in_march(1, 2), in_march(3, 7)] },
    in_on("Di", [:monday]),
    in_on("Cy", [:monday]),
  ]
  expect ranked(buddies) == ["Cy", "Di", "Bo", "Ann"]
}

test "names are in alphabetical order, whatever their case or accents" {
  buddies = ["Zoe", "Émile", "ann", "Bo"].map(name => in_on(name, [:monday]))
  expect ranked(buddies) == ["ann", "Bo", "Émile", "Zoe"]
}

test "someone who is busy but present still ranks above someone who is absent" {
  busy = Availability { ..in_on("Zed", [:monday]), commitments: [in_march(1, 31)] }
  expect ranked([in_on("Ann", [:tuesday, :thursday]), busy]) == ["Zed", "Ann"]
}

expect ranked([]).is_empty()
