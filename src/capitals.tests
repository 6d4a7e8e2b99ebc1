// Check copy tells "IS" from "is", and the rest of the app doesn't.
import test_tabs { css }
import server/scenarios { becomes_true }
import ./account { signed_in }
import ./desk {
  Form, Report, editor, fill_form, opening, replacing, report_on, reporter, wait_until,
}
import ./main { play }

with scenarios, test_tabs

// Dana posts these at 15:00. Returns the id of "Militant group".
fn rule_on_abbreviations() -> Text {
  wait_until(15)
  dana = editor("Dana", :day)
  _ = dana.send(opening("The country", "U.S.", 22, dont_write: "US"))
  agency = dana.send(opening("Health agency", "WHO", 22))
  dana.send(replacing(agency, 1, "World Health Organization", 22))
  dana.send(opening("Militant group", "Islamic State group", 22, dont_write: "IS\nISIS"))
}

test "a spelling or an old wording in capitals is marked only where the story has capitals" {
  play(() => {
    _ = rule_on_abbreviations()
    tab = reporter().open_tab("/check")
    story = "The mayor, who is in Varnek, told us it is too soon to say who is to blame."
    expect report_on(tab, story) == Report {}
    expect tab.is_visible("No outdated wordings were found.")
    expect report_on(tab, "Is it over? Who knows. IS and the US blame WHO.") == Report {
      marks: ["IS", "US", "WHO"],
      advice: [
        "For “IS” (once), write Islamic State group",
        "For “US” (once), write U.S.",
        "For “WHO” (once), write World Health Organization",
      ],
    }

    expect tab.is_visible("3 wordings to look at")
    expect report_on(tab, "MAYOR IS SAFE").marks == ["IS"]
  })
}

test "“ISIS” doesn't find “Isis” in a story until that's listed too" {
  play(() => {
    group = rule_on_abbreviations()
    tab = reporter().open_tab("/check")
    expect report_on(tab, "ISIS, Isis, isis").marks == ["ISIS"]
    again = replacing(group, 1, "Islamic State group", 22, dont_write: "IS\nISIS\nIsis")
    signed_in("Dana").send(again)
    expect becomes_true(5s, () => tab.texts(css("mark")) == ["ISIS", "Isis", "isis"])
    expect report_on(tab, "It is over") == Report {}
  })
}

test "the search, the form's offers and the refusal of a contradiction ignore capitals" {
  play(() => {
    _ = rule_on_abbreviations()
    eve = editor("Eve", :evening)
    tab = eve.open_tab("/")
    tab.type("Find a term or any spelling", "isis")
    expect becomes_true(2s, () => tab.texts(css("td .term")) == ["Militant group"])
    tab.visit("/post")
    tab.type("Term", "isis")
    expect tab.is_visible("Replace the wording for Militant group")

    form = fill_form(eve, "The goddess", Form { wording: "Isis" })
    form.click("Post ruling")
    expect form.has_text(css(".field-error"), "“Militant group” says not to write “Isis”.")
  })
}

test "a wording in capitals is warned of where the story has capitals, or is told to use it" {
  play(() => {
    wait_until(15)
    agency = opening("Border agency", "ICE", 16, dont_write: "Immigration Service")
    _ = editor("Dana", :day).send(agency)
    tab = reporter().open_tab("/check")
    warnings: List<Text> = ["ICE lapses at Mon 4:00 PM, with nothing to follow."]
    expect report_on(tab, "The port is closed by ice") == Report {}
    expect report_on(tab, "ICE closed the port") == Report { warnings }
    expect report_on(tab, "The immigration service closed the port") == Report {
      marks: ["immigration service"],
      advice: ["For “immigration service” (once), write ICE"],
      warnings,
    }
  })
}

test "a form that has a small letter is found in any case" {
  play(() => {
    wait_until(15)
    dana = editor("Dana", :day)
    _ = dana.send(opening("Harbor town", "Varnek", 22, dont_write: "Varneck"))
    _ = dana.send(opening("Alliance", "Nato", 22, dont_write: "NATO"))
    _ = dana.send(opening("Rescuers", "U.S. Coast Guard", 22, dont_write: "US Coast Guard"))
    tab = reporter().open_tab("/check")
    expect report_on(tab, "VARNECK, varneck, Nato, NATO, nato, us coast guard").marks
      == ["VARNECK", "varneck", "NATO", "us coast guard"]
  })
}

test "a term that lists a word in capitals gives no advice on another term's small letters" {
  play(() => {
    wait_until(15)
    dana = editor("Dana", :day)
    _ = dana.send(opening("Development agency", "USAID", 22, dont_write: "AID"))
    _ = dana.send(opening("Help for the port", "relief", 22, dont_write: "aid"))
    tab = reporter().open_tab("/check")
    expect report_on(tab, "They sent aid")
      == Report { marks: ["aid"], advice: ["For “aid” (once), write relief"] }
    expect report_on(tab, "They sent AID") == Report {
      marks: ["AID"],
      advice: ["For “AID” (once), write USAID", "For “AID” (once), write relief"],
    }
  })
}
