// A desk whose guidance and discussion have something to search for.
import server/scenarios { TestClient }
import ./desk { commenting, editor, objecting, opening, replacing, reporter, wait_until }

pub data PortDesk { dana: TestClient, eve: TestClient, rita: TestClient, port: Text, area: Text }

// This leaves the clock at 10:00, when "blast" has just lapsed.
pub fn port_desk() -> PortDesk {
  (dana, eve) = (editor("Dana", :day), editor("Eve", :evening))
  port = dana.send(opening("Event at the port", "blast", 10, "Police haven't given a cause."))
  dana.send(replacing(port, 1, "bombing", 22, grounds: "The harbor master told us."))
  dana.send(replacing(port, 2, "explosion", 22, "Don't imply a cause\nuntil police give one."))

  area = dana.send(opening("Closed area", "exclusion zone", 22))
  eve.send(objecting(area, 1, "Only the Harbor Master calls it that"))
  dana.send(commenting(area, 1, "The harbor master has it in writing."))

  director = dana.send(opening("Port director", "Ilse Maršík", 22))
  eve.send(commenting(director, 1, "Her deputy, Šimon, spelled it for us."))
  wait_until(10)
  PortDesk { dana, eve, rita: reporter(), port, area }
}
