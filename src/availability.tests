import ./scenes { in_march, in_on, march }

test "someone is in on their usual days, apart from every day of their time off" {
  ann = Availability {
    ..in_on("Ann", [:tuesday, :thursday]),
    time_off: [in_march(25, 25), in_march(9, 16)],
  }

  days_in = march(1).through(march(31)).filter(day => ann.is_in(day))
  expect days_in.map(day => day.day) == [2, 4, 18, 23, 30]
}
