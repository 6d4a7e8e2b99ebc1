// A chief's setting of the desk's hours.
import calls { Edit }
import tzdata
import server/backend { Staff }
import ./schedule { Schedule }
import ./state { State }

export query saved(_: Staff, db: State) -> Schedule { db.schedule }

// allow(mass-assignment): a chief may set every part of the schedule.
export mutation change(_: Staff, edit db: State, hours: Edit<Schedule>) -> Schedule {
  chosen = hours.over(db.schedule)
  if tzdata.load(chosen.zone_name) is none {
    fail calls.invalid("Enter a zone such as UTC, Europe/London or America/New_York.")
  }

  Schedule { day, evening, overnight, .. } = chosen
  if day == evening or evening == overnight or overnight == day {
    fail calls.invalid("Each shift has to start at a different time.")
  }

  db.schedule = chosen
  chosen
}
