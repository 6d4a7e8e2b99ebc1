// One name means one thing: a term's, or a person's.
import calls { Edit, ExportCall }
import tasks
import test_tabs { css }
import server/scenarios { becomes_true, checkpoint, consistently, kill, start }
import ./account { signed_in }
import ./desk { editor, opening }
import ./main { play }
import ./terms { Heading }
import ./people { invited }
import ./stylebook

with scenarios

fn correcting(term_id: Str, from: Str, to: Str) -> ExportCall<Heading> {
  change = Edit.of(Heading { name: from, kind: :place }, Heading { name: to, kind: :place })
  Server.terms.correct(term_id, change)
}

test "another kind of apostrophe or dash doesn't make another term" {
  play(() => {
    (dana, chief) = (editor("Dana", :day), signed_in("chief"))
    for name in ["Dockers' union", "al-Qaeda"] { _ = dana.send(opening(name, "A wording", 22)) }
    for name in ["Dockers’ union", "al–Qaeda"] {
      expect dana.send(opening(name, "Another", 22)) fails e
        and e.message.contains("already has a ruling")
    }

    third = dana.send(opening("The pilots’ union", "A wording", 22))
    expect chief.send(correcting(third, "The pilots’ union", "DOCKERS‘ UNION")) fails e
      and e.message == "Another term already has that name."
    _ = dana.send(opening("Dockers union", "A wording", 22))
    expect dana.send(Server.stylebook.entries()).map(entry => entry.term)
      == ["Dockers' union", "al-Qaeda", "The pilots’ union", "Dockers union"]
  })
}

test "Turkish capitals don't make another term, or get a list past a wording" {
  play(() => {
    dana = editor("Dana", :day)
    _ = dana.send(opening("Şanlıurfa", "Şanlıurfa", 22))
    expect dana.send(opening("ŞANLIURFA", "Urfa", 22)) fails e
      and e.message.contains("already has a ruling")
    expect dana.send(opening("The province", "Urfa", 22, dont_write: "ŞANLIURFA")) fails e
      and e.message.contains("says to write “ŞANLIURFA”")
  })
}

test "the form offers a term whatever kind of quote or dash is typed" with test_tabs {
  play(() => {
    dana = editor("Dana", :day)
    _ = dana.send(opening("‘A’ \"B\" C–D-E", "A wording", 22))
    tab = dana.open_tab("/post")
    tab.type("Term", each("'a' “b” c-d—e", "’A‘ ”B\" C\u{2010}D\u{2011}E"))
    expect tab.is_visible("Replace the wording for ‘A’ \"B\" C–D-E")
  })
}

test "the form offers a term whatever stray accent is typed beside it" with test_tabs {
  play(() => {
    dana = editor("Dana", :day)
    _ = dana.send(opening("Harbor town", "Varnek", 22))
    tab = dana.open_tab("/post")
    tab.type("Term", each("\u{301} harbor", "town \u{301}"))
    expect tab.is_visible("Replace the wording for Harbor town")
  })
}

test "nobody takes a colleague's name, by renaming or by invitation" with test_tabs {
  play(() => {
    (eve, ed, chief) = (editor("Eve", :evening), editor("Ed", :evening), signed_in("chief"))
    _ = editor("Omar", :overnight)
    tab = ed.open_tab("/account")
    tab.type("Your name", "eve")
    tab.click("Change name")
    expect ed.send(Server.account.me()).name == "Ed"
    expect tab.is_visible("Someone on the desk already has that name.")

    (office, since) = (chief.open_tab("/people"), checkpoint())
    office.type("Their name", "OMAR")
    office.type("Their email", "new@example.com")
    office.click("Invite")
    expect office.is_visible("Someone on the desk already has that name.")
    expect consistently(20s, () => since.outgoing_calls("MAIL").is_empty())

    // The address is still free, and mail does go out.
    office.type("Their name", "Omar B.")
    office.click("Invite")
    expect becomes_true(20s, () => since.outgoing_calls("MAIL new@example.com").size == 1)

    expect eve.send(Server.account.rename(Edit.of("Eve", "EVE"))) == "EVE"
    expect ed.send(Server.account.rename(Edit.of("Ed", "Eve B."))) == "Eve B."
  })
}

test "a braille blank or a control character doesn't get anyone a colleague's name" {
  play(() => {
    (eve, _) = (editor("Eve", :evening), editor("Omar", :overnight))
    expect eve.send(
      Server.account.rename(Edit.of("Eve", each("Omar\u{2800}", "Omar\u{1}")))
    ) fails e and e.message == "Someone on the desk already has that name."
  })
}

test "a second chief is added at start-up while the first has the same name" {
  play(() => {
    _ = signed_in("chief")
    kill()
    start(["ADMIN_EMAIL=second@example.com"])
    second = signed_in("second")
    expect second.send(Server.people.list()).map(person => person.name)
      == ["Desk chief", "Desk chief"]
    expect second.send(Server.people.invite("Desk chief", "new@example.com", none)) fails e
      and e.kind is :invalid
    expect second.send(Server.account.rename(Edit.of("Desk chief", "Desk Chief"))) == "Desk Chief"
  })
}

// ## Every pair of marks

// The marks in a group are one character, and no others are.
const mark_groups: List<List<Text>> = [
  ["'", "‘", "’"],
  ["\"", "“", "”"],
  ["-", "\u{2010}", "\u{2011}", "–", "—"],
  [" ", "  ", "\u{a0}"],
  ["", "\u{200b}"],
  ["."],
  ["i", "I", "ı", "İ", "I\u{307}"],
]

data Pair { first: Text, second: Text, is_one_name: Bool }

// A number keeps each pair's names apart from every other's.
fn pairs_of_names() -> List<Pair> {
  var pairs = List<Pair>()
  for group in mark_groups {
    for mark in group {
      for other in mark_groups.flat_map(marks => marks) {
        (first, second) = ("É{mark}b{mark}{pairs.size}", "e\u{301}{other}B{mark}{pairs.size}")
        pairs.push(Pair { first, second, is_one_name: group.has(other) })
      }
    }
  }

  pairs
}

test "a term's name is refused exactly when another term has it, by posting or correcting" {
  play(() => {
    (dana, chief) = (editor("Dana", :day), signed_in("chief"))
    is_correction = each(false, true)
    for i, Pair { first, second, is_one_name } in pairs_of_names() {
      _ = dana.send(opening(first, "A wording", 22))
      reply = if is_correction {
        chief.post_call(correcting(dana.send(opening("{i}", "A wording", 22)), "{i}", second))
      } else {
        dana.post_call(opening(second, "A wording", 22))
      }

      expect (second, reply.status()) == (second, if is_one_name { 400 } else { 200 })
    }
  })
}

test "a person's name is refused exactly when another account has it" {
  play(() => {
    (eve, ed, chief) = (editor("Eve", :evening), editor("Ed", :evening), signed_in("chief"))
    var eves = "Eve", eds = "Ed"
    for Pair { first, second, is_one_name } in pairs_of_names() {
      eves = eve.send(Server.account.rename(Edit.of(eves, first)))
      status = ed.post_call(Server.account.rename(Edit.of(eds, second))).status()
      expect (second, status) == (second, if is_one_name { 400 } else { 200 })
      if not is_one_name { eds = second }
    }

    expect chief.send(Server.people.list()).map(person => person.name).has(eds)
  })
}

test "an invited or disabled account holds its name, until it's withdrawn or invited under another" {
  play(() => {
    ((_, omar_id), chief) = (invited("Omar"), signed_in("chief"))
    chief.send(Server.people.set_disabled(omar_id, true))
    chief.send(Server.people.invite("Ola", "ola@example.com", none))
    for name in ["omar", "ola"] {
      expect chief.send(Server.account.rename(Edit.of("Desk chief", name))) fails e
        and e.kind is :invalid
      expect chief.send(Server.people.invite(name, "new@example.com", none)) fails e
        and e.kind is :invalid
    }

    expect chief.send(Server.people.invite("Omar", "ola@example.com", none)) fails e
      and e.kind is :invalid
    chief.send(Server.people.invite(each("Ola", "OLA"), "ola@example.com", none))
    if each(true, false) {
      ola = chief.send(Server.people.list()).first_where(person => person.is_invited)
      chief.send(Server.people.withdraw(ola?.id else panic("she's invited")))
    } else {
      chief.send(Server.people.invite("Olga", "ola@example.com", none))
    }

    chief.send(Server.people.invite("Ola", "new@example.com", none))
  })
}

test "of three editors who take one name at once, just one gets it" {
  play(() => {
    names = ["Eve", "Ed", "Eli"]
    editors = names.map(name => editor(name, :evening))
    simulate(only: [], () => {
      replies = tasks.map_index(
        3,
        i => editors[i].post_call(Server.account.rename(Edit.of(names[i], "Sam"))),
      )
      expect replies.map(reply => reply.status()).sorted() == [200, 400, 400]
    })
  })
}
