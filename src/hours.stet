// Reading the desk's hours, and setting them.
import calls { Edit }
import tzdata
import server/backend { Now, Staff, User }
import ./schedule { Schedule, Stint }
import ./state { State }

export query stints(_: User, db: State, now: Now) -> List<Stint> { db.schedule.stints(now) }

export query saved(_: Staff, db: State) -> Schedule { db.schedule }

// allow(mass-assignment): a chief may set every part of the schedule.
export mutation change(_: Staff, edit db: State, hours: Edit<Schedule>) -> Schedule {
  chosen = hours.over(db.schedule)
  if tzdata.load(chosen.zone_name) is none {
    fail calls.invalid("Enter a zone such as UTC, Europe/London or America/New_York.")
  }

  Schedule { day, evening, overnight, .. } = chosen
  if day == evening or evening == overnight or overnight == day {
    fail calls.invalid("Each shift has to start at a different time.")
  }

  db.schedule = chosen
  chosen
}
