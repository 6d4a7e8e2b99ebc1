// A desk in the middle of a story, for the tests that read the screens back, and for screenshots.
import server/scenarios { TestClient }
import ./desk { editor, objecting, opening, replacing, reporter, supporting, wait_until }

pub data BusyDesk {
  dana: TestClient,
  eve: TestClient,
  omar: TestClient,
  rita: TestClient,
  blast: Text,
  town: Text,
}

// This leaves the clock at 15:00 on Monday, an hour into the evening shift, with these rulings:
//
//   Event at the port   1 "port incident", ratified
//                       2 "blast", Day, until 22:00
//                       3 "bombing", Day, until 16:00, and Eve objects
//                       4 "explosion", Evening, until 17:00, and Dana supports
//   Harbor town         1 "Varnik", ratified
//                       2 "Varnek", Day, until 16:00, and Eli supports
//   Port director       1 "Ilse Maršík", Evening, until Tuesday 06:00
//   Dockers' union      1 "United Dockworkers", ratified
//   Closed area         1 "exclusion zone", lapsed at 12:00
pub fn busy_desk() -> BusyDesk {
  (dana, omar) = (editor("Dana Okafor", :day), editor("Omar Haddad", :overnight))
  (eve, eli) = (editor("Eve Lindqvist", :evening), editor("Eli Tanaka", :evening))

  blast = dana.send(opening("Event at the port", "port incident", 22, kind: :event))
  town = dana.send(opening("Harbor town", "Varnik", 22))
  initials = "UDW on second reference."
  union = dana.send(opening("Dockers' union", "United Dockworkers", 22, initials, kind: :group))
  _ = dana.send(opening("Closed area", "exclusion zone", 12, kind: :other))
  wait_until(10)
  for id in [blast, town, union] {
    _ = (eve.send(supporting(id, 1)), omar.send(supporting(id, 1)))
  }

  wait_until(13)
  dana.send(replacing(blast, 1, "blast", 22))
  dana.send(replacing(blast, 2, "bombing", 16))
  dana.send(replacing(town, 1, "Varnek", 16, "This is the town council's own spelling."))
  wait_until(14)
  eve.send(objecting(blast, 3, "Only the harbor master says so, and off the record."))
  eve.send(replacing(blast, 3, "explosion", 17, "Don't imply a cause until police give one."))
  accents = "Keep both accents, even in headlines."
  _ = eli.send(opening("Port director", "Ilse Maršík", 30, accents, kind: :person))
  _ = (dana.send(supporting(blast, 4)), eli.send(supporting(town, 2)))
  rita = reporter()
  wait_until(15)
  BusyDesk { dana, eve, omar, rita, blast, town }
}
