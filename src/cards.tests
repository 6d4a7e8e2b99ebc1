import test_tabs { css }
import server/scenarios { becomes_true, wait }
import ./busy_desk { busy_desk }
import ./desk { editor, monday_at, objecting, wording_of }
import ./main { play }

with scenarios, test_tabs

test "the deciding vote asks first, and then ratifies once, even if its reply is lost" {
  play(() => {
    busy = busy_desk()
    tab = busy.omar.open_tab("/terms/{busy.town}")
    tab.click("Support Varnek")
    tab.click("Cancel")
    expect tab.texts(css(".current .badge")) == ["Provisional"]

    tab.click("Support Varnek")
    tab.set_network(:lost_reply(1))
    tab.click("Ratify")
    expect becomes_true(30s, () => tab.is_visible("“Varnek” is ratified."))
    expect tab.texts(css(".current .badge")) == ["Ratified"]
    expect not tab.is_visible("Object to Varnek")
  })
}

test "an editor objects, is answered, and takes the objection back" {
  play(() => {
    busy = busy_desk()
    (omar, dana) =
      (busy.omar.open_tab("/terms/{busy.town}"), busy.dana.open_tab("/terms/{busy.town}"))
    omar.click("Object to Varnek")
    omar.type("Why do you object?", "The atlas has Varnik.")
    omar.click("Send objection")
    expect becomes_true(5s, () => dana.is_visible("The atlas has Varnik."))
    expect dana.texts(css(".in-force dt")) == ["Support", "Object", "To ratify"]

    wait(1s)
    dana.click("Comment on Varnek")
    dana.type("Your comment", "It's from 1988.")
    dana.click("Send comment")
    expect becomes_true(
      5s,
      () => omar.texts(css(".remark p")) == ["The atlas has Varnik.", "It's from 1988."],
    )
    bylines = omar.texts(css(".remark small"))
    expect bylines[0].starts_with("Omar Haddad objected")
    expect bylines[1].starts_with("Dana Okafor commented")

    wait(1s)
    omar.click("Take back my vote on Varnek")
    expect omar.texts(css(".in-force dt")) == ["Support", "To ratify"]
  })
}

test "each person is offered only the votes that they may cast" {
  play(() => {
    busy = busy_desk()
    (dana, rita) =
      (busy.dana.open_tab("/terms/{busy.blast}"), busy.rita.open_tab("/terms/{busy.blast}"))
    expect dana.texts(css(".ruling > .row > button")) == ["Object", "Take back my support"]
    expect rita.count(css(".ruling button")) == 0
    expect not rita.received_text().contains("harbor master")
  })
}

test "two objections raise the support that's needed, and dropping one breaks the tie" {
  play(() => {
    busy = busy_desk()
    for voter in [copy busy.omar, editor("Olga", :overnight)] {
      voter.send(objecting(busy.town, 2))
    }

    tab = busy.eve.open_tab("/terms/{busy.town}")
    expect tab.texts(css(".needed")) == ["2 more from outside the Day shift"]
    tab.click("Support Varnek")
    expect tab.texts(css(".needed")) == ["1 more from outside the Day shift"]

    objector = busy.omar.open_tab("/terms/{busy.town}")
    objector.click("Take back my vote on Varnek")
    objector.click("Ratify")
    expect objector.texts(css(".current .badge")) == ["Ratified"]
  })
}

test "a ratification that's sent in time but arrives late is refused, and the editor is told" {
  play(() => {
    busy = busy_desk()
    wait(59m)
    tab = busy.omar.open_tab("/terms/{busy.town}")
    tab.click("Support Varnek")

    // Any sooner, and the page would send the vote again in time.
    wait(monday_at(16) - 500ms - Clock.now())
    tab.set_network(:late_request(5s))
    tab.click("Ratify")
    wait(6s)
    expect tab.has_text(css("body"), "Too late: that ruling has lapsed.")
    expect wording_of(busy.rita, busy.town) == "Varnik"
  })
}
