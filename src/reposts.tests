import test_tabs { BrowserTab, css }
import server/scenarios
import ./desk { editor, objecting, opening, replacing, reporter, supporting }
import ./main { play }

with scenarios, test_tabs

// Returns the votes on each card, in the screen's order.
fn votes_on(tab: BrowserTab) -> List<Text> { tab.texts(css(".votes")) }

test "a wording that's posted again lists who objected before, and they stop nobody" {
  play(() => {
    (dana, omar, rita) = (editor("Dana", :day), editor("Omar", :overnight), reporter())
    (eve, ed, eli) = (editor("Eve", :evening), editor("Ed", :evening), editor("Eli", :evening))
    port = dana.send(opening("The port", "bombing", 22))
    eve.send(objecting(port, 1, "No cause is known."))
    ed.send(objecting(port, 1, "Police deny it."))
    eli.send(objecting(port, 1, "My source says gas."))
    dana.send(replacing(port, 1, "blast", 21))
    dana.send(replacing(port, 2, "bombing", 20))

    // Both screens have the third ruling first.
    address: Text = each("/terms/{port}", "/handover")
    (editors, reporters) = (omar.open_tab(address), rita.open_tab(address))
    needs_two: Text = "To ratify 2 more from outside the Day shift"
    expect votes_on(reporters) == [
      "Objected before Eve Evening Ed Evening Eli Evening {needs_two}",
      needs_two,
      "Object Eve Evening Ed Evening Eli Evening To ratify 4 more from outside the Day shift",
    ]
    expect not reporters.received_text().contains("My source")
    expect editors.texts(css(".objected-before .reason"))
      == ["No cause is known.", "Police deny it.", "My source says gas."]

    expect ed.send(supporting(port, 3)) is :provisional
    scenarios.wait(3s)
    expect reporters.texts(css(".objected-before .name")) == ["Eve Evening", "Eli Evening"]
    editors.click(css(".in-force button.primary"))
    expect editors.has_text(css("dialog"), "2 editors objected to this wording before.")
    editors.click("Ratify")
    expect editors.is_visible("“bombing” is ratified.")
    expect editors.count(css(".objected-before")) == 0
  })
}
