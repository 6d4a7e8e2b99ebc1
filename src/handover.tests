import test_tabs { BrowserTab, css }
import server/scenarios { TestClient, wait }
import ./busy_desk { busy_desk }
import ./desk { editor, objecting, opening, replacing, reporter, wait_until }
import ./main { play }

with scenarios, test_tabs

fn width_of(tab: BrowserTab, label: Str) -> Text {
  style = tab.attribute(css(".bar", showing: label), "style") else ""
  style.replace("width:", "").replace(";", "").trim()
}

test "the timeline draws each shift and each wording for as long as it lasts" {
  play(() => {
    tab = busy_desk().rita.open_tab("/handover")
    expect tab.is_visible("The Evening shift has the desk until Mon 10:00 PM.")
    expect tab.texts(css(".shifts b")) == ["Evening", "Overnight", "Day", "Evening"]
    expect tab.texts(css(".timeline a")) == ["Harbor town", "Event at the port", "Port director"]
    expect tab.texts(css(".bar.provisional b")) == ["Varnek", "explosion", "blast", "Ilse Maršík"]
    expect tab.texts(css(".bar.ratified b")) == ["Varnik", "port incident"]

    // Of the 24 hours, these last 8, 2, 5, 17 and 9.
    labels = ["Overnight", "explosion", "blast", "port incident", "No wording"]
    expect labels.map(label => width_of(tab, label))
      == ["33.33%", "8.33%", "20.83%", "70.83%", "37.5%"]
  })
}

test "the timeline stops after 24 hours, and each bar says when its wording really ends" {
  play(() => {
    dana = editor("Dana", :day)
    town = dana.send(opening("The town", "Varnik", 60))
    dana.send(replacing(town, 1, "Varnek", 40))
    dana.send(replacing(town, 2, "Warnek", 16))
    _ = (dana.send(opening("The river", "Orla", 34)), dana.send(opening("The hill", "Tor", 22)))
    wait_until(10)
    tab = dana.open_tab("/handover")
    labels: List<Text> = ["Warnek", "Varnek", "Tor", "No wording", "Orla"]
    expect tab.texts(css(".wordings b")) == labels
    expect labels.map(label => width_of(tab, label)) == ["25%", "75%", "50%", "50%", "100%"]
    expect tab.texts(css(".wordings small")) == [
      "until Mon 4:00 PM",
      "until Tue 4:00 PM",
      "until Mon 10:00 PM",
      "from Mon 10:00 PM",
      "until Tue 10:00 AM",
    ]
    expect tab.texts(css(".timeline .term small")) == ["Now “Warnek”", "Now “Tor”", "Now “Orla”"]
  })
}

test "an editor's queue leaves out their own shift's rulings, and those that they've voted on" {
  play(() => {
    tab = busy_desk().eve.open_tab("/handover")
    expect tab.texts(css(".ruling h3")) == ["Varnek", "blast"]
    expect tab.texts(css(".open .term")) == ["Harbor town", "Event at the port"]
    expect tab.is_visible("Waiting for your vote (2)") and tab.texts(css("nav .badge")) == ["2"]
    tab.click("All (5)")
    expect tab.texts(css(".ruling h3"))
      == ["bombing", "Varnek", "explosion", "blast", "Ilse Maršík"]
  })
}

test "ratifying a ruling clears it from the queue, along with the older ones that it replaces" {
  play(() => {
    tab = busy_desk().omar.open_tab("/handover")
    expect tab.texts(css("nav .badge")) == ["5"]
    tab.click("Support explosion")
    tab.click("Ratify")
    expect tab.is_visible("“explosion” is ratified.")
    expect tab.texts(css(".ruling h3")) == ["Varnek", "Ilse Maršík"]
    expect tab.texts(css(".timeline a")) == ["Harbor town", "Port director"]
    expect tab.texts(css("nav .badge")) == ["2"]
  })
}

test "an objection that's being typed stays when the tab is changed" {
  play(() => {
    tab = busy_desk().eve.open_tab("/handover")
    tab.click("Object to Varnek")
    tab.type("Why do you object?", "The atlas has")
    tab.click("All (5)")
    expect tab.value("Why do you object?") == "The atlas has"
  })
}

test "a quiet desk has nothing to hand over" {
  play(() => {
    tab = editor("Dana", :day).open_tab("/handover")
    expect tab.is_visible("Nothing is waiting to be ratified.") and tab.count(css(".badge")) == 0
  })
}

test "an editor who has objected to the only ruling has nothing waiting" {
  play(() => {
    wait_until(15)
    (dana, eve) = (editor("Dana", :day), editor("Eve", :evening))
    tab = eve.open_tab("/changes")
    expect tab.is_visible("Nothing has changed.")
    eve.send(objecting(dana.send(opening("Harbor town", "Varnek", 22)), 1))
    tab.visit("/handover")
    expect tab.is_visible("Waiting for your vote (0)") and tab.is_visible("All (1)")
    expect tab.is_visible("Nothing is waiting for your vote.") and tab.count(css("nav .badge")) == 0
  })
}

// ## A big story

// "Term 0" lapses first, but is posted last. Returns the terms' ids.
fn open_terms(author: TestClient, count: Size) -> List<Text> {
  List
    .filled_by(count, i => count - 1 - i)
    .map(n => author.send(opening("Term {n}", "Wording {n}", 12 + n)))
}

fn first_terms(count: Size) -> List<Text> { List.filled_by(count, n => "Term {n}") }

test "the queue and the timeline each draw 50 at a time, and the counts cover them all" {
  play(() => {
    _ = open_terms(editor("Dana", :day), 120)
    tab = editor("Eve", :evening).open_tab("/handover")
    (queue, tracks) = (css(".open .term"), css(".timeline a"))
    expect tab.count(queue) == 50 and tab.count(tracks) == 50
    expect tab.texts(queue) == first_terms(50) and tab.texts(tracks) == first_terms(50)
    expect tab.is_visible("70 more rulings") and tab.is_visible("70 more terms")
    expect tab.is_visible("Waiting for your vote (120)") and tab.is_visible("All (120)")
    expect tab.texts(css("nav .badge")) == ["120"]

    tab.click("Show more rulings")
    expect tab.texts(queue) == first_terms(100) and tab.is_visible("20 more rulings")
    tab.click("Show more rulings")
    expect tab.texts(queue) == first_terms(120) and not tab.is_visible("Show more rulings")
    expect tab.count(tracks) == 50

    tab.click("Show more terms")
    expect tab.texts(tracks) == first_terms(100) and tab.is_visible("20 more terms")
    tab.click("Show more terms")
    expect tab.texts(tracks) == first_terms(120) and not tab.is_visible("Show more terms")
  })
}

test "Handover has no more to draw as a story grows, whoever reads it and on whichever tab" {
  play(() => {
    (dana, eve) = (editor("Dana", :day), editor("Eve", :evening))
    _ = open_terms(dana, 51)
    tabs = [
      eve.open_tab("/handover"),
      eve.open_tab("/handover?show_all=true"),
      reporter().open_tab("/handover"),
    ]
    before = tabs.map(tab => tab.count(css("main *")))
    for n in 51..150 { _ = dana.send(opening("Term {n}", "Wording {n}", 12 + n)) }
    wait(3s)
    expect tabs.map(tab => tab.count(css("main *"))) == before
    expect tabs.all(tab => tab.is_visible("100 more rulings") and tab.is_visible("100 more terms"))
  })
}

test "a vote brings the next ruling into the queue, and what was shown stays shown" {
  play(() => {
    eve = editor("Eve", :evening)
    ids = open_terms(editor("Dana", :day), 102)
    tab = eve.open_tab("/handover")
    tab.click("Show more rulings")
    tab.click("Support Wording 0")
    expect tab.texts(css(".open .term")) == first_terms(101)[1..]
      and tab.is_visible("1 more ruling")
    eve.send(objecting(ids[0], 1))
    wait(3s)
    expect tab.count(css(".open")) == 100 and not tab.is_visible("Show more rulings")

    tab.click("All (102)")
    expect tab.count(css(".open")) == 50 and tab.is_visible("52 more rulings")
  })
}
