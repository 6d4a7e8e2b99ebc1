import test_tabs { css }
import server/scenarios { becomes_true }
import ./account { signed_in }
import ./desk {
  Report, editor, open_harbor_town, opening, replacing, report_on, reporter, supporting, wait_until,
}
import ./main { play }

with scenarios, test_tabs

test "words that are wrong under two terms get advice from both, and one mark" {
  play(() => {
    wait_until(15)
    dana = editor("Dana", :day)
    port = dana.send(opening("Event at the port", "blast", 16))
    dana.send(replacing(port, 1, "explosion", 22))
    wait_until(16)
    _ = editor("Eve", :evening)
      .send(opening("Quarry accident", "rockfall", 22, dont_write: "blast"))
    tab = reporter().open_tab("/check")
    expect report_on(tab, "The blast") == Report {
      marks: ["blast"],
      advice: ["For “blast” (once), write explosion", "For “blast” (once), write rockfall"],
    }

    expect tab.is_visible("1 wording to look at")
  })
}

test "each term gets one piece of advice, with its wrong forms and its guidance" {
  play(() => {
    _ = open_harbor_town()
    port = opening("Event at the port", "explosion", 22, dont_write: "bombing\nbombings")
    _ = signed_in("Dana").send(port)
    story = "Two bombings hit Varneck. Warnek and Varneck police called one a bombing."
    tab = reporter().open_tab("/check")
    report = report_on(tab, story)
    expect report.marks == ["bombings", "Varneck", "Warnek", "Varneck", "bombing"]
    expect tab.is_visible("5 wordings to look at") and tab.texts(css(".proof")) == [story]
    expect report.advice == [
      "For “bombings” (once), “bombing” (once), write explosion",
      "For “Varneck” (twice), “Warnek” (once), write Varnek",
    ]

    expect tab.texts(css(".list a")) == ["Event at the port", "Harbor town"]
    expect tab.texts(css("li:last-child .guidance-line")) == ["The council's spelling."]
    expect report_on(tab, "Warnek, Warnek, Warnek").advice
      == ["For “Warnek” (3 times), write Varnek"]
  })
}

test "a story is warned of the wordings that are about to change, and the warnings keep up" {
  play(() => {
    wait_until(15)
    (dana, voters) = (editor("Dana", :day), [editor("Eve", :evening), editor("Eli", :evening)])
    town = dana.send(opening("Harbor town", "Varnik", 22))
    union = dana.send(opening("Dockers' union", "United Dockworkers", 22))
    for voter in voters {
      _ = (voter.send(supporting(town, 1)), voter.send(supporting(union, 1)))
    }

    dana.send(replacing(town, 1, "Varnek", 16))
    port = dana.send(opening("Event at the port", "explosion", 16, kind: :event, minutes: 30))
    for (term_id, wording) in [(port, "explosion"), (union, "United Dockworkers")] {
      dana.send(replacing(term_id, 1, wording, 15, minutes: 30))
    }

    warnings: List<Text> = [
      "Varnek gives way to “Varnik” at Mon 4:00 PM.",
      "explosion lapses at Mon 4:30 PM, with nothing to follow.",
    ]

    tab = reporter().open_tab("/check")
    expect report_on(tab, "United Dockworkers said an explosion hit Varnek") == Report { warnings }
    expect tab.is_visible("No outdated wordings were found.") and tab.is_visible("About to change")
    expect report_on(tab, "United Dockworkers said nothing") == Report {}
    expect not tab.is_visible("About to change")
    report = report_on(tab, "United Dockworkers said an explosion hit Varnik")
    expect report.marks == ["Varnik"] and tab.is_visible("1 wording to look at")
    expect report.warnings == warnings

    for voter in voters { _ = voter.send(supporting(town, 2)) }
    expect becomes_true(5s, () => tab.texts(css(".change")) == warnings[1..])
  })
}

test "a warning comes two hours before the change, and not before a lapse that changes nothing" {
  play(() => {
    dana = editor("Dana", :day)
    director = dana.send(opening("The director", "Marsik", 22))
    dana.send(replacing(director, 1, "Mars\u{30c}i\u{301}k\u{200e}", 12))
    dana.send(replacing(director, 2, "Marshik", 10))
    dana.send(replacing(director, 3, "Maršík", 11))
    scenarios.wait(59m)
    tab = reporter().open_tab("/check")
    expect report_on(tab, "MARŠÍK: Maršík spoke.") == Report {}
    wait_until(10)
    expect becomes_true(5s, () => {
      tab.texts(css(".change")) == ["Maršík gives way to “Marsik” at Mon 12:00 PM."]
    })
  })
}

test "a wrong form that's let through brings no warning, and checking needs no network" {
  play(() => {
    dana = editor("Dana", :day)
    _ = dana.send(opening("Harbor town", "Varnek", 10, dont_write: "Varneck"))
    _ = dana.send(opening("Mayor", "Ana Varneck", 22))
    tab = reporter().open_tab("/check")
    expect report_on(tab, "Ana Varneck spoke.") == Report {}
    tab.set_network(:offline)
    expect report_on(tab, "Ana Varneck spoke in Varneck.").warnings
      == ["Varnek lapses at Mon 10:00 AM, with nothing to follow."]
    expect tab.value("Your story") == "Ana Varneck spoke in Varneck."
  })
}

test "a spelling is found when a line breaks at its hyphen" {
  play(() => {
    _ = editor("Dana", :day).send(opening("Group", "al-Qaida", 22, dont_write: "al-Qaeda\nQaida"))
    tab = reporter().open_tab("/check")
    expect report_on(tab, "ties to al-\n  Qaeda")
      == Report { marks: ["al- Qaeda"], advice: ["For “al-Qaeda” (once), write al-Qaida"] }
    for story in ["ties to al-\n  Qaida", "ties to al-\n\nQaeda", "ties to al- Qaeda"] {
      expect report_on(tab, story) == Report {}
      expect tab.is_visible("No outdated wordings were found.")
    }
  })
}

test "the kind of dash counts in a list and in a story, but not against another term" {
  play(() => {
    wait_until(15)
    dana = editor("Dana", :day)
    _ = dana.send(opening("The war", "Israel-Hamas war", 22, dont_write: "Israel–Hamas war"))
    tab = reporter().open_tab("/check")
    expect report_on(tab, "Israel–\nHamas war") == Report {
      marks: ["Israel– Hamas war"],
      advice: ["For “Israel–Hamas war” (once), write Israel-Hamas war"],
    }

    expect report_on(tab, "Israel-\nHamas war") == Report {}
    expect dana.send(opening("Gaza", "Gaza war", 22, dont_write: "ISRAEL—HAMAS WAR")) fails e
      and e.message.contains("“The war” says to write “ISRAEL—HAMAS WAR”.")
  })
}
