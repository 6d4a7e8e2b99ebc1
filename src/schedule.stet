// When each shift is on the desk. This suggests expiry times, and never limits who may vote.
import json { Json }
import time { TimeOfDay }
import tzdata
import zone { LocalTime, Zone }
import ../share/shifts { Shift }

// When each shift starts, by the clocks in the desk's zone. It ends when the next one starts.
pub data Schedule {
  zone_name: Text = "UTC",
  day: TimeOfDay = TimeOfDay { hour: 6, minute: 0, second: 0, ms: 0 },
  evening: TimeOfDay = TimeOfDay { hour: 14, minute: 0, second: 0, ms: 0 },
  overnight: TimeOfDay = TimeOfDay { hour: 22, minute: 0, second: 0, ms: 0 },
}

// A chief's form shows and sets all of it.
pub Schedule is Json

fn Schedule.start_of(self, shift: Shift) -> TimeOfDay {
  match shift {
    :day => @day
    :evening => @evening
    :overnight => @overnight
  }
}

// One shift's turn on the desk.
pub data Stint { shift: Shift, starts_at: Moment, ends_at: Moment }

// The stint that's under way, and the others that start in the next 24 hours.
pub fn Schedule.stints(self, now: Moment) -> List<Stint> {
  handovers = @handovers_around(now)
  var stints = List<Stint>()
  for i in 1..handovers.size {
    (starts_at, shift) = handovers[i - 1]
    (ends_at, _) = handovers[i]
    if max(now, starts_at) < ends_at and starts_at < now + 24h {
      stints.push(Stint { shift, starts_at, ends_at })
    }
  }

  stints
}

fn Schedule.handovers_around(self, now: Moment) -> List<(Moment, Shift)> {
  desk_zone = tzdata.load(@zone_name) else panic("a zone is checked before it's saved")
  today = desk_zone.to_local(now).date
  var handovers = List<(Moment, Shift)>()
  for offset in -1..=2 {
    date = today.plus_days(offset) else panic("the calendar goes on for longer than that")
    for shift in Shift.all {
      handovers.push((moment_of(desk_zone, LocalTime { date, time: @start_of(shift) }), shift))
    }
  }

  handovers.sorted_by(handover => handover.0)
}

// When the clocks change, a time may come twice or not at all.
fn moment_of(desk_zone: Zone, wall: LocalTime) -> Moment {
  match desk_zone.to_moment(wall) {
    :unique(at) | :ambiguous(at, _) | :skipped(_, at) => at
  }
}
