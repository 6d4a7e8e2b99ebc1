fn stints_at(schedule: Schedule, now: Str) -> List<Text> {
  schedule.stints(time.parse(now) else panic("that isn't a time")).map(stint => {
    "{stint.shift.name} {clock(stint.starts_at)}-{clock(stint.ends_at)}"
  })
}

fn clock(at: Moment) -> Text { zone.format("%H:%M", at) }

test "after midnight, the overnight shift began the day before" {
  expect stints_at(Schedule {}, "2027-03-01T01:00:00Z")
    == ["overnight 22:00-06:00", "day 06:00-14:00", "evening 14:00-22:00", "overnight 22:00-06:00"]
}

test "at a handover, the new shift is on" {
  expect stints_at(Schedule {}, "2027-03-01T14:00:00Z")
    == ["evening 14:00-22:00", "overnight 22:00-06:00", "day 06:00-14:00"]
}

test "the night on which the clocks go forward is an hour shorter" {
  expect stints_at(Schedule { zone_name: "Europe/London" }, "2027-03-27T23:00:00Z")
    == ["overnight 22:00-05:00", "day 05:00-13:00", "evening 13:00-21:00", "overnight 21:00-05:00"]
}
