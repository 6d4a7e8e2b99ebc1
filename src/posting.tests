import calls { Edit }
import tasks
import test_tabs { BrowserTab, css, open_blank_tab }
import time
import zone
import server/scenarios { kill, start, wait }
import ./account { sign_in_by_form, signed_in }
import ./busy_desk { busy_desk }
import ./desk {
  editor, grounds_field, guidance_field, opening, replacing, reporter, wait_until, wording_of,
}
import ./main { play }
import ./hours
import ./schedule { Schedule }
import ./stylebook

with scenarios

test "a ruling takes effect at once, and lapses even while the server is down" {
  play(() => {
    (dana, rita) = (editor("Dana", :day), reporter())
    town = dana.send(opening("The town", "Varnek", 12))
    dana.send(replacing(town, 1, "  Old   Varnik ", 10))
    expect wording_of(rita, town) == "Old Varnik"
    kill()
    wait_until(10)
    start([])
    expect wording_of(rita, town) == "Varnek"
    wait_until(12)
    expect wording_of(rita, town) is none
  })
}

test "a reporter can't post" {
  play(() => {
    (town, rita) = (editor("Dana", :day).send(opening("The town", "Varnek", 12)), reporter())
    expect rita.send(opening("The river", "Orla", 12)) fails e and e.kind is :forbidden
    expect rita.send(replacing(town, 1, "Varnik", 12)) fails e and e.kind is :forbidden
  })
}

test "an expiry has to be in the next seven days" {
  play(() => {
    dana = editor("Dana", :day)
    expect dana.send(opening("The town", "Varnek", 9)) fails e
      and e.message == "That time has already passed. Choose a later one."
    expect dana.send(opening("The town", "Varnek", 7 * 24 + 10)) fails e
      and e.message == "Choose a time in the next 7 days."
    expect dana.send(Server.stylebook.entries()).is_empty()
    _ = dana.send(opening("The town", "Varnek", 7 * 24 + 9))
  })
}

test "a term can't be opened twice by changing its case or spacing" {
  play(() => {
    dana = editor("Dana", :day)
    _ = dana.send(opening("The town", "Varnek", 12))
    lookalike = each(" the \u{a0}TOWN", "The town\u{200b}")
    expect dana.send(opening(lookalike, "Varnik", 12)) fails e
      and e.message.contains("already has a ruling")
  })
}

test "of three editors who replace a wording at once, one does and the others are told" {
  play(() => {
    names = ["Dana", "Dev", "Dora"]
    editors = names.map(name => editor(name, :day))
    town = editors[0].send(opening("The town", "Varnek", 12))
    simulate(only: [], () => {
      replies = tasks.map_index(3, i => editors[i].post_call(replacing(town, 1, names[i], 12)))
      winner = replies.find_where(reply => reply.status() == 200) else panic("nobody won")
      expect replies.count(reply => reply.contains("Someone has just posted")) == 2
      expect wording_of(editors[0], town) == names[winner]
    })
  })
}

// ## Through the page

test "a new ruling is good until the next shift ends, and is posted once on a bad network"
    with test_tabs {
  play(() => {
    tab = editor("Dana", :day).open_tab("/")
    tab.click("Post a ruling")
    tab.type("Term", "The town")
    tab.type("Wording", "Varnek")
    tab.type(grounds_field, "The mayor says so.")
    expect tab.has_text(css(".consequence"), "by Mon 10:00 PM, it lapses and no wording is left.")
    tab.set_network(each(:lost_reply(1), :repeat(5s)))
    tab.click("Post ruling")
    wait(10s)
    expect tab.texts(css(".ruling h3")) == ["Varnek"] and tab.is_visible("The mayor says so.")
    expect tab.texts(css(".forecast small")) == ["until Mon 10:00 PM", "from then on"]
  })
}

test "what's typed as guidance reaches a reporter, and what's typed as grounds doesn't"
    with test_tabs {
  play(() => {
    dana = editor("Dana", :day)
    town = dana.send(opening("The town", "Varnik", 12))
    tab = dana.open_tab("/terms/{town}/replace")
    if each(false, true) {
      tab.visit("/post")
      tab.type("Term", "The river")
    }

    tab.type("Wording", "Orla")
    tab.type(guidance_field, "Follow the atlas.")
    tab.type(grounds_field, "The mayor told me.")
    tab.click("Post ruling")
    expect tab.texts(css(".remark p")) == ["The mayor told me."]

    rita = reporter().open_tab(tab.address())
    expect rita.has_text(css(".current"), "Follow the atlas.")
    expect rita.has_text(css(".in-force"), "Follow the atlas.")
    for screen in ["/", "/handover", "/changes"] { rita.visit(screen) }
    expect not rita.received_text().contains("mayor")
  })
}

test "a shift that's about to end isn't the one that's asked to ratify" with test_tabs {
  play(() => {
    wait_until(21)
    tab = editor("Dana", :day).open_tab("/post")
    expect tab.has_text(css(".consequence"), "by Tue 6:00 AM")
  })
}

fn utc(text: Str) -> Moment { time.parse(text) else panic("that isn't a time") }

// Opens Dana's form for a new ruling at a later date, on a device in another zone.
fn form_at(now: Moment, zone_name: Str) -> BrowserTab {
  _ = editor("Dana", :day)
  kill()
  wait(now - Clock.now())
  start([])
  tab = open_blank_tab()
  tab.set_time_zone(zone_name)
  tab.visit("/post")
  sign_in_by_form(tab, "Dana", "a-password")
  tab.type("Term", "The town")
  tab.type("Wording", "Varnek")
  tab
}

fn saved_expiry() -> Moment? {
  signed_in("Dana").send(Server.stylebook.entries())[0].lapse?.deadline.at
}

// The shift ends at the second 1:00 of that night in New York.
test "a ruling lasts to the end of the shift on the night that the clocks go back" with test_tabs {
  play(() => {
    form_at(utc("2027-11-06T21:00:00Z"), "America/New_York").click("Post ruling")
    expect saved_expiry() == utc("2027-11-07T06:00:00Z")
  })
}

test "that very moment comes with a typed ruling to the replacement form" with test_tabs {
  play(() => {
    _ = editor("Dev", :day).send(opening("The town", "Varnik", 12))
    tab = form_at(utc("2027-11-06T21:00:00Z"), "America/New_York")
    tab.type("Term", "The town")
    tab.click("Replace the wording for The town")
    tab.click("Post ruling")
    expect saved_expiry() == utc("2027-11-07T06:00:00Z")
  })
}

test "the end of a shift is saved as that very moment, however the editor's clocks change"
    with test_tabs {
  play(() => {
    (zone_name, change) = each(
      ("Europe/London", "2027-03-28T01:00:00Z"),
      ("Europe/London", "2027-10-31T01:00:00Z"),
      ("Australia/Lord_Howe", "2027-04-03T15:00:00Z"),
    )

    handover = utc(change) + each(-15m, 15m)
    schedule = Schedule {
      day: time_of(handover),
      evening: time_of(handover + 8h),
      overnight: time_of(handover + 16h),
    }

    _ = signed_in("chief").send(Server.hours.change(Edit.of(Schedule {}, schedule)))
    tab = form_at(handover - 4h, zone_name)
    if each(false, true) {
      tab.click("End of the Evening shift")
      tab.click("End of the Overnight shift")
    }

    tab.click("Post ruling")
    expect saved_expiry() == handover
  })
}

fn time_of(at: Moment) -> time.TimeOfDay {
  time.TimeOfDay.parse(zone.format("%H:%M", at)) else panic("that's a time of day")
}

test "a typed expiry replaces the suggested one, and is read by the editor's clocks"
    with test_tabs {
  play(() => {
    tab = form_at(utc("2027-11-06T21:00:00Z"), "America/New_York")
    tab.type("Good until", "2027-11-07T03:30")
    tab.click("Post ruling")
    expect saved_expiry() == utc("2027-11-07T08:30:00Z")
  })
}

test "a reload puts back what was typed, with or without an expiry" with test_tabs {
  play(() => {
    tab = editor("Dana", :day).open_tab("/post")
    tab.type("Term", "The town")
    tab.type("Wording", "Varnek")
    hour = each(22, 17)
    if hour != 22 { tab.type("Good until", "2027-03-01T{hour}:00") }
    tab.reload()
    expect tab.value("Term") == "The town" and tab.value("Wording") == "Varnek"
    tab.click("Post ruling")
    expect saved_expiry() == desk.monday_at(hour)
  })
}

test "a pasted invisible character isn't taken for a wording" with test_tabs {
  play(() => {
    dana = editor("Dana", :day)
    town = dana.send(opening("The town", "Varnek", 12))
    tab = dana.open_tab("/terms/{town}/replace")
    tab.type("Wording", each("\u{200e}", "\u{2800}", "\u{1}"))
    tab.click("Post ruling")
    expect wording_of(dana, town) == "Varnek"
    expect tab.is_visible("Enter a wording of up to 160 characters.")
  })
}

test "an expiry that has passed is explained, and what was typed stays" with test_tabs {
  play(() => {
    tab = editor("Dana", :day).open_tab("/post")
    tab.type("Term", "The town")
    tab.type("Wording", "Varnek")
    tab.type("Good until", "2027-03-01T08:00")
    expect tab.is_visible("That leaves the Evening shift no time to ratify it.")
    tab.click("Post ruling")
    expect tab.is_visible("That time has already passed. Choose a later one.")
    expect tab.value("Wording") == "Varnek"
  })
}

test "an old spelling leads to its term, where the form says what would return" with test_tabs {
  play(() => {
    tab = busy_desk().eve.open_tab("/post")
    tab.type("Term", "bomb")
    tab.click("Replace the wording for Event at the port")
    expect tab.has_text(
      css(".consequence"),
      "by Tue 6:00 AM, it lapses and “port incident” returns.",
    )
    tab.type("Good until", "2027-03-01T16:59")
    expect tab.has_text(css(".consequence"), "“explosion” returns.")
    tab.type("Good until", "2027-03-01T17:00")
    expect tab.has_text(css(".consequence"), "“blast” returns.")

    tab.click("End of the Day shift")
    tab.type("Wording", "gas explosion")
    tab.click("Post ruling")
    expect tab.texts(css(".forecast span")) == ["gas explosion", "port incident"]
    expect tab.is_visible("until Tue 2:00 PM")
  })
}

test "an editor is stopped once if someone else posts while they're typing" with test_tabs {
  play(() => {
    busy = busy_desk()
    tab = busy.eve.open_tab("/terms/{busy.town}")
    tab.click("Propose a replacement")
    tab.type("Wording", "Warnek")
    busy.omar.send(replacing(busy.town, 2, "Port Varnek", 20))
    wait(3s)
    tab.click("Post ruling")
    expect tab.has_text(css("body"), "has changed since")
    expect wording_of(busy.rita, busy.town) == "Port Varnek"
    tab.click("Post ruling")
    expect wording_of(busy.rita, busy.town) == "Warnek"
  })
}

test "a reporter isn't offered the form, and is told why if they go to it" with test_tabs {
  play(() => {
    tab = reporter().open_tab("/")
    expect not tab.is_visible("Post a ruling")
    tab.visit("/post")
    expect tab.is_visible("Only editors can do that. A desk chief can put you on a shift.")
  })
}
