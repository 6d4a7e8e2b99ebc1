// One name means one thing: a term's, or a person's.
import calls { Edit, ExportCall }
import test_tabs { css }
import server/scenarios
import ./account { signed_in }
import ./desk { editor, opening }
import ./main { play }
import ./terms { Heading }
import ./stylebook

with scenarios

fn correcting(term_id: Str, from: Str, to: Str) -> ExportCall<Heading> {
  change = Edit.of(Heading { name: from, kind: :place }, Heading { name: to, kind: :place })
  Server.terms.correct(term_id, change)
}

test "another kind of apostrophe or dash doesn't make another term" {
  play(() => {
    (dana, chief) = (editor("Dana", :day), signed_in("chief"))
    for name in ["Dockers' union", "al-Qaeda"] { _ = dana.send(opening(name, "A wording", 22)) }
    for name in ["Dockers’ union", "al–Qaeda"] {
      expect dana.send(opening(name, "Another", 22)) fails e
        and e.message.contains("already has a ruling")
    }

    third = dana.send(opening("The pilots’ union", "A wording", 22))
    expect chief.send(correcting(third, "The pilots’ union", "DOCKERS‘ UNION")) fails e
      and e.message == "Another term already has that name."
    _ = dana.send(opening("Dockers union", "A wording", 22))
    expect dana.send(Server.stylebook.entries()).map(entry => entry.term)
      == ["Dockers' union", "al-Qaeda", "The pilots’ union", "Dockers union"]
  })
}

test "the form offers a term whatever kind of quote or dash is typed" with test_tabs {
  play(() => {
    dana = editor("Dana", :day)
    _ = dana.send(opening("‘A’ \"B\" C–D-E", "A wording", 22))
    tab = dana.open_tab("/post")
    tab.type("Term", each("'a' “b” c-d—e", "’A‘ ”B\" C\u{2010}D\u{2011}E"))
    expect tab.is_visible("Replace the wording for ‘A’ \"B\" C–D-E")
  })
}

// ## Every pair of marks

// The marks in a group are one character, and no others are.
const mark_groups: List<List<Text>> = [
  ["'", "‘", "’"],
  ["\"", "“", "”"],
  ["-", "\u{2010}", "\u{2011}", "–", "—"],
  [" ", "  ", "\u{a0}"],
  ["", "\u{200b}"],
  ["."],
]

data Pair { first: Text, second: Text, is_one_name: Bool }

// A number keeps each pair's names apart from every other's.
fn pairs_of_names() -> List<Pair> {
  var pairs = List<Pair>()
  for group in mark_groups {
    for mark in group {
      for other in mark_groups.flat_map(marks => marks) {
        (first, second) = ("É{mark}b{mark}{pairs.size}", "e\u{301}{other}B{mark}{pairs.size}")
        pairs.push(Pair { first, second, is_one_name: group.has(other) })
      }
    }
  }

  pairs
}

test "a term's name is refused exactly when another term has it, by posting or correcting" {
  play(() => {
    (dana, chief) = (editor("Dana", :day), signed_in("chief"))
    is_correction = each(false, true)
    for i, Pair { first, second, is_one_name } in pairs_of_names() {
      _ = dana.send(opening(first, "A wording", 22))
      reply = if is_correction {
        chief.post_call(correcting(dana.send(opening("{i}", "A wording", 22)), "{i}", second))
      } else {
        dana.post_call(opening(second, "A wording", 22))
      }

      expect (second, reply.status()) == (second, if is_one_name { 400 } else { 200 })
    }
  })
}
