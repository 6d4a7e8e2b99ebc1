import test_tabs { css }
import server/scenarios { becomes_true }
import ./busy_desk { busy_desk }
import ./desk { editor, opening, replacing, report_on, reporter, supporting, wait_until }
import ./main { play }

with scenarios, test_tabs

test "a reporter sees one wording for each term, and what's about to lapse" {
  play(() => {
    tab = busy_desk().rita.open_tab("/")
    expect tab.texts(css("td .term"))
      == ["Closed area", "Dockers' union", "Event at the port", "Harbor town", "Port director"]
    expect tab.is_visible("No wording is in force. Ask the desk.")
    expect tab.texts(css("td .wording"))
      == ["United Dockworkers", "explosion", "Varnek", "Ilse Maršík"]
    expect tab.texts(css("td .badge"))
      == ["Lapsed", "Ratified", "Provisional", "Provisional", "Provisional"]
    expect tab.texts(css(".avoid")) == ["Not: bombing · blast · port incident", "Not: Varnik"]
    expect tab.texts(css("td .badge + small")) == [
      "Lapses in 2h, then “blast” returns",
      "Lapses in 1h, then “Varnik” returns",
      "Lapses in 15h, then no wording is left",
    ]

    // "bombing" is newer than "blast", but will have expired first.
    expect tab.texts(css(".lapsing .wording")) == ["Varnek", "explosion"]
    expect tab.texts(css(".lapsing a > :first-child"))
      == ["Lapses in 1h · Mon 4:00 PM", "Lapses in 2h · Mon 5:00 PM"]
    expect tab.texts(css(".lapsing a > :last-child"))
      == ["Then “Varnik” returns", "Then “blast” returns"]
  })
}

test "searching for an old spelling finds the current one, which can be copied" {
  play(() => {
    tab = busy_desk().rita.open_tab("/")
    tab.type("Find a term or any spelling", "varnik")
    expect becomes_true(2s, () => tab.texts(css("td .wording")) == ["Varnek"])
    tab.click("Copy Varnek")
    expect tab.copied() == "Varnek"
  })
}

test "a screen that's left open follows a lapse and a ratification" {
  play(() => {
    busy = busy_desk()
    scenarios.wait(59m)
    tab = busy.rita.open_tab("/")
    _ = busy.omar.send(supporting(busy.blast, 4))
    expect becomes_true(5s, () => tab.texts(css(".lapsing .wording")) == ["Varnek"])
    wait_until(16)
    expect becomes_true(5s, () => tab.texts(css("td .wording")).has("Varnik"))
    expect tab.is_visible("Not: Varnek") and tab.count(css(".lapsing")) == 0
  })
}

test "a new desk says that it has no rulings" {
  play(() => {
    expect reporter().open_tab("/").is_visible("The desk hasn't ruled on anything yet.")
  })
}

test "a story is checked against the wordings in force, and again when one lapses" {
  play(() => {
    rita = busy_desk().rita
    scenarios.wait(59m)
    tab = rita.open_tab("/check")
    story = "A bombing in Varnek, said Ilse Marsik, near the exclusion zone."
    report = report_on(tab, story)
    expect tab.texts(css(".proof")) == [story]
    expect report.marks == ["bombing", "Ilse Marsik", "exclusion zone"]
    expect report.advice == [
      "For “bombing” (once), write explosion",
      "For “Ilse Marsik” (once), write Ilse Maršík",
      "For “exclusion zone” (once), ask the desk. This term has lapsed.",
    ]

    expect report_on(tab, "An explosion in Varnek.").marks.is_empty()
    expect tab.is_visible("No outdated wordings were found.")
    wait_until(16)
    expect becomes_true(
      5s,
      () => tab.texts(css(".advice")) == ["For “Varnek” (once), write Varnik"],
    )
  })
}

test "a wording returns with its own guidance, and one that was posted twice is listed once" {
  play(() => {
    dana = editor("Dana", :day)
    town = dana.send(opening("The town", "Varnik", 12))
    dana.send(replacing(town, 1, "Varnek", 12, "Follow the council."))
    dana.send(replacing(town, 2, "Varnik", 10, "Follow the atlas."))
    wait_until(10)
    tab = dana.open_tab("/")
    expect tab.is_visible("Follow the council.") and tab.texts(css(".avoid")) == ["Not: Varnik"]
  })
}

test "a wording that's pasted and later typed isn't listed as one to avoid" {
  play(() => {
    dana = editor("Dana", :day)
    director = dana.send(opening("The director", "Mars\u{30c}i\u{301}k", 12))
    dana.send(replacing(director, 1, "Maršík\u{200e}", 12))
    dana.send(replacing(director, 2, "Maršík", 12))
    expect dana.open_tab("/").texts(css(".avoid")).is_empty()
  })
}
