// Nobody ratifies a ruling unawares, however far behind their screen is.
import calls { Seen }
import test_server
import test_tabs { BrowserTab, css }
import server/scenarios { TestClient, wait }
import ./cards { Card }
import ./desk { editor, objecting, opening, supporting }
import ./main { play }
import ./terms
import ./voting

with scenarios, test_tabs

// This tab hears nothing of other people's votes until it sends one of its own.
fn screen_that_falls_behind(voter: TestClient, term_id: Str) -> BrowserTab {
  tab = voter.open_tab("/terms/{term_id}")
  tab.set_network(:lost_request(test_server.every_time), only: "/_calls/live")
  tab.reload()
  tab
}

fn card_on(reader: TestClient, term_id: Str) -> Card {
  reader.send(Server.terms.detail(term_id)).rulings[0]
}

// This is from an editor whose screen is up to date.
fn support_newest(voter: TestClient, term_id: Str) {
  ballot = card_on(voter, term_id).my_vote?.ballot else panic("they may vote")
  _ = voter.send(Server.voting.support(Seen.of(ballot)))
}

// Returns the ruling's status, its supporters and its objectors.
fn result_of(reader: TestClient, term_id: Str) -> Text {
  card = card_on(reader, term_id)
  supporters = card.supporters.map(voter => voter.name).sorted().join(" ")
  objectors = card.objectors.map(voter => voter.name).sorted().join(" ")
  "{card.status.name}, for: {supporters}, against: {objectors}"
}

test "taking back an objection doesn't ratify past one that the editor hasn't seen" {
  play(() => {
    (dana, eve, ed) = (editor("Dana", :day), editor("Eve", :evening), editor("Ed", :evening))
    (omar, ola) = (editor("Omar", :overnight), editor("Ola", :overnight))
    port = dana.send(opening("The port", "blast", 22))
    eve.send(objecting(port, 1))
    support_newest(ed, port)
    tab = screen_that_falls_behind(eve, port)
    omar.send(objecting(port, 1, "Police say it was a gas leak."))
    support_newest(ola, port)

    tab.click("Take back my vote on blast")
    expect result_of(dana, port) == "provisional, for: Ed Ola, against: Eve Omar"
    expect tab.has_text(css("body"), "The objections have changed since you looked.")
    expect tab.is_visible("Police say it was a gas leak.")

    wait(1s)
    tab.click("Take back my vote on blast")
    expect tab.is_visible("Ratify “blast”?")
    tab.click("Ratify")
    expect result_of(dana, port) == "ratified, for: Ed Ola, against: Omar"
  })
}

test "support from a screen that's behind doesn't ratify without asking" {
  play(() => {
    (dana, eve, omar) = (editor("Dana", :day), editor("Eve", :evening), editor("Omar", :overnight))
    town = dana.send(opening("The town", "Varnek", 22))
    tab = screen_that_falls_behind(eve, town)
    _ = omar.send(supporting(town, 1))

    tab.click("Support Varnek")
    expect result_of(dana, town) == "provisional, for: Omar, against: "
    expect tab.has_text(css("body"), "Yours has become the deciding vote")

    wait(1s)
    tab.click("Support Varnek")
    expect tab.is_visible("Ratify “Varnek”?")
    tab.click("Ratify")
    expect result_of(dana, town) == "ratified, for: Eve Omar, against: "
  })
}

test "taking back an objection isn't stopped if it ratifies nothing" {
  play(() => {
    (dana, eve, omar) = (editor("Dana", :day), editor("Eve", :evening), editor("Omar", :overnight))
    area = dana.send(opening("Closed area", "cordon", 22))
    eve.send(objecting(area, 1))
    tab = if each(true, false) {
      screen_that_falls_behind(eve, area)
    } else {
      eve.open_tab("/terms/{area}")
    }

    omar.send(objecting(area, 1))
    wait(3s)
    tab.click("Take back my vote on cordon")
    expect result_of(dana, area) == "provisional, for: , against: Omar"
  })
}
