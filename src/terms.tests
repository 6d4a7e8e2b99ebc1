import test_tabs { css }
import server/scenarios
import ./account { signed_in }
import ./busy_desk { busy_desk }
import ./desk { editor, opening, replacing, reporter, supporting, wait_until }
import ./main { play }

with scenarios, test_tabs

test "a term's screen shows what follows, and where each ruling stands" {
  play(() => {
    tab = busy_desk().rita.open_tab("/")
    tab.click(css("td a", text: "Event at the port"))
    expect tab.texts(css(".current .wording")) == ["explosion"]
    expect tab.has_text(css(".current"), "Lapses in 2h")
    expect tab.texts(css(".forecast span")) == ["explosion", "blast", "port incident"]
    expect tab.texts(css(".forecast small"))
      == ["until Mon 5:00 PM", "until Mon 10:00 PM", "from then on"]
    expect tab.texts(css(".ruling h3")) == ["explosion", "bombing", "blast", "port incident"]
    expect tab.texts(css(".standing")) == [
      "In force. If it lapses, “blast” returns.",
      "A newer ruling outlasts this one, which can only return if it's ratified.",
      "Returns Mon 5:00 PM, unless a newer ruling is ratified.",
      "Returns Mon 10:00 PM, unless a newer ruling is ratified.",
    ]
    expect tab.texts(css(".outcome")) == [
      "Lapses in 2h · Mon 5:00 PM",
      "Lapses in 1h · Mon 4:00 PM",
      "Lapses in 7h · Mon 10:00 PM",
      "Mar 1, 2027, 10:00 AM",
    ]
    expect tab.texts(css(".outcome .danger")) == ["Lapses in 2h", "Lapses in 1h"]
    expect tab.texts(css(".ruling > .muted .name"))
      == ["Eve Lindqvist Evening", "Dana Okafor Day", "Dana Okafor Day", "Dana Okafor Day"]
  })
}

test "each ruling lists its votes, and how many more it needs" {
  play(() => {
    busy = busy_desk()
    tab = busy.rita.open_tab("/terms/{busy.blast}")
    expect tab.texts(css(".votes > *")).join(" | ")
      == [
        "Support | Dana Okafor Day | To ratify | 1 more from outside the Evening shift",
        "Object | Eve Lindqvist Evening | To ratify | 2 more from outside the Day shift",
        "To ratify | 2 more from outside the Day shift",
        "Support | Eve Lindqvist Evening Omar Haddad Overnight",
      ].join(" | ")
    expect tab.count(css(".pips i")) == 6 and tab.count(css(".pips .filled")) == 1
  })
}

test "rulings that can never return say why" {
  play(() => {
    busy = busy_desk()
    wait_until(16)
    _ = busy.omar.send(supporting(busy.blast, 4))
    tab = busy.rita.open_tab("/terms/{busy.blast}")
    replaced = "Replaced for good, since a newer ruling has been ratified."
    expect tab.texts(css(".standing"))
      == ["In force.", "It wasn't ratified in time.", replaced, replaced]
    expect not tab.is_visible("If nobody acts")
  })
}

test "a term's screen warns that no wording will be left, and then offers none" {
  play(() => {
    dana = editor("Dana", :day)
    tab = dana.open_tab("/terms/{dana.send(opening("The town", "Varnek", 10))}")
    expect tab.texts(css(".forecast span")) == ["Varnek", "No wording"]
    expect tab.texts(css(".standing")) == ["In force. If it lapses, no wording is left."]
    wait_until(10)
    gone = "Every ruling on this term has lapsed, so no wording is in force. Ask the desk."
    expect scenarios.becomes_true(5s, () => tab.texts(css(".current")) == [gone])
  })
}

test "a wording that returns next Monday isn't said to return on this one" {
  play(() => {
    busy = busy_desk()
    busy.dana.send(replacing(busy.town, 2, "Warnek", 7 * 24 + 14))
    tab = busy.rita.open_tab("/terms/{busy.town}")
    expect tab.texts(css(".forecast small")) == ["until Mon Mar 8, 2:00 PM", "from then on"]
    expect tab.is_visible("Returns Mon Mar 8, 2:00 PM, unless a newer ruling is ratified.")
  })
}

// The expiries run from tonight to next Monday morning, which is as far off as one can be.
test "no screen gives two days the same name" {
  play(() => {
    dana = editor("Dana", :day)
    town = dana.send(opening("The town", "Day 7", 7 * 24 + 8))
    for day in reverse 0..7 {
      dana.send(replacing(town, 7 - day, "Day {day}", day * 24 + 20))
    }

    tab = dana.open_tab("/terms/{town}")
    for times in [css(".forecast small", showing: "until"), css(".outcome")] {
      expect days_in(tab.texts(times)).size == 8
    }

    tab.visit("/handover?show_all=true")
    expect days_in(tab.texts(css(".outcome"))).size == 8
  })
}

// From "Lapses in 11h · Mon 8:00 PM", this takes "Mon".
fn days_in(times: [Text]) -> Set<Text> {
  Set.of(times.map(time => { Text((time.cut_text(" · ").1 else time).cut_text(" 8:00").0) }))
}

test "a link to a term that doesn't exist says so" {
  play(() => {
    expect reporter().open_tab("/terms/nothing").is_visible("There's no such term.")
  })
}

test "a chief corrects a term's name, but not to another term's, and an editor can't" {
  play(() => {
    dana = editor("Dana", :day)
    (town, _) = (dana.send(opening("Twon", "Varnek", 12)), dana.send(opening("River", "Orla", 12)))
    change = Edit.of(Heading { name: "Twon", kind: :place }, Heading { name: "Town", kind: :place })
    expect dana.send(Server.terms.correct(town, change)) fails e and e.kind is :forbidden

    tab = signed_in("chief").open_tab("/terms/{town}")
    tab.click("Correct the term")
    tab.type("Term", "river")
    tab.click("Save")
    expect tab.is_visible("Another term already has that name.")
    tab.type("Term", "Town")
    tab.click("Save")
    expect tab.texts(css("h1")) == ["Town"] and tab.texts(css(".ruling h3")) == ["Varnek"]
  })
}
