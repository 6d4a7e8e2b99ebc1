import test_tabs { BrowserTab, css }
import server/scenarios { TestClient }
import ./desk {
  commenting, editor, objecting, opening, replacing, reporter, supporting, wait_until,
}
import ./main { play }
import ./state { RulingId }
import ./terms
import ./voting

with scenarios, test_tabs

// Returns the votes on each card, in the screen's order.
fn votes_on(tab: BrowserTab) -> List<Text> { tab.texts(css(".votes")) }

test "a wording that's posted again lists who objected before, and they stop nobody" {
  play(() => {
    (dana, omar, rita) = (editor("Dana", :day), editor("Omar", :overnight), reporter())
    (eve, ed, eli) = (editor("Eve", :evening), editor("Ed", :evening), editor("Eli", :evening))
    port = dana.send(opening("The port", "bombing", 22))
    eve.send(objecting(port, 1, "No cause is known."))
    ed.send(objecting(port, 1, "Police deny it."))
    eli.send(objecting(port, 1, "My source says gas."))
    dana.send(replacing(port, 1, "blast", 21))
    dana.send(replacing(port, 2, "bombing", 20))

    // Both screens have the third ruling first.
    address: Text = each("/terms/{port}", "/handover")
    (editors, reporters) = (omar.open_tab(address), rita.open_tab(address))
    needs_two: Text = "To ratify 2 more from outside the Day shift"
    expect votes_on(reporters) == [
      "Objected before Eve Evening Ed Evening Eli Evening {needs_two}",
      needs_two,
      "Object Eve Evening Ed Evening Eli Evening To ratify 4 more from outside the Day shift",
    ]
    expect not reporters.received_text().contains("My source")
    expect editors.texts(css(".objected-before .reason"))
      == ["No cause is known.", "Police deny it.", "My source says gas."]

    expect ed.send(supporting(port, 3)) is :provisional
    scenarios.wait(3s)
    expect reporters.texts(css(".objected-before .name")) == ["Eve Evening", "Eli Evening"]
    editors.click(css(".in-force button.primary"))
    expect editors.has_text(css("dialog"), "2 editors objected to this wording before.")
    editors.click("Ratify")
    expect editors.is_visible("“bombing” is ratified.")
    expect editors.count(css(".objected-before")) == 0
  })
}

// Returns each name that the term's newest ruling lists, with its reason.
fn listed_for(reader: TestClient, term_id: Str) -> List<Text> {
  reader.send(Server.terms.detail(term_id)).rulings[0].objected_before
    .map(objector => "{objector.person.name}: {objector.reason else ""}")
}

test "an objection follows a wording that looks the same on its term, even after a lapse" {
  play(() => {
    (dana, eve) = (editor("Dana", :day), editor("Eve", :evening))
    director = dana.send(opening("The director", "Maršík", 10))
    eve.send(objecting(director, 1, "It has no accents."))
    wait_until(11)
    dana.send(replacing(director, 1, "Mars\u{30c}i\u{301}k\u{200e}", 22))
    expect listed_for(dana, director) == ["Eve: It has no accents."]
    dana.send(replacing(director, 2, each("Marsik", "maršík"), 22))
    expect listed_for(dana, director).is_empty()
    expect listed_for(dana, dana.send(opening("The mayor", "Maršík", 22))).is_empty()
  })
}

test "another kind of apostrophe makes another wording, which nobody has objected to" {
  play(() => {
    wait_until(15)
    (dana, eve) = (editor("Dana", :day), editor("Eve", :evening))
    union = dana.send(opening("The union", "Dockers' union", 22))
    eve.send(objecting(union, 1))
    dana.send(replacing(union, 1, "Dockers’ union", 22))
    tab = dana.open_tab("/terms/{union}")
    expect tab.texts(css(".ruling h3")) == ["Dockers’ union", "Dockers' union"]
    expect not tab.is_visible("Objected before")
    tab.click("Wordings")
    expect tab.texts(css(".avoid")) == ["Not: Dockers' union"]
  })
}

test "an editor is listed once, by their newest vote on the wording and its latest reason" {
  play(() => {
    (dana, eve) = (editor("Dana", :day), editor("Eve", :evening))
    port = dana.send(opening("The port", "bombing", 22))
    for latest in 1..=2 { dana.send(replacing(port, latest, "bombing", 22)) }
    second = RulingId { term_id: port, number: 2 }
    for (number, reason) in [(2, "Early."), (2, "Late."), (1, "Oldest ruling.")] {
      eve.send(objecting(port, number, reason))
    }

    eve.send(commenting(port, 2, "A comment."))
    expect listed_for(dana, port) == ["Eve: Late."]
    _ = eve.send(Server.voting.take_back(second, none))
    expect listed_for(dana, port) == ["Eve: Oldest ruling."]
    _ = eve.send(supporting(port, 2))
    expect listed_for(dana, port).is_empty()
  })
}

test "an earlier objection that comes in behind “Ratify?” doesn't stop the deciding vote" {
  play(() => {
    (dana, eve, omar) = (editor("Dana", :day), editor("Eve", :evening), editor("Omar", :overnight))
    port = dana.send(opening("The port", "bombing", 22))
    dana.send(replacing(port, 1, "bombing", 22))
    _ = editor("Ed", :evening).send(supporting(port, 2))
    tab = omar.open_tab("/terms/{port}")
    tab.click(css(".in-force button.primary"))
    expect not tab.has_text(css("dialog"), "objected")
    eve.send(objecting(port, 1))
    scenarios.wait(3s)
    tab.click("Ratify")
    expect tab.is_visible("“bombing” is ratified.")
  })
}
