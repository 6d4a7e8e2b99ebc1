// One name means one thing: a term's, or a person's.
import calls { Edit, ExportCall }
import test_tabs { css }
import server/scenarios
import ./account { signed_in }
import ./desk { editor, opening }
import ./main { play }
import ./terms { Heading }
import ./stylebook

with scenarios

fn correcting(term_id: Str, from: Str, to: Str) -> ExportCall<Heading> {
  change = Edit.of(Heading { name: from, kind: :place }, Heading { name: to, kind: :place })
  Server.terms.correct(term_id, change)
}

test "another kind of apostrophe or dash doesn't make another term" {
  play(() => {
    (dana, chief) = (editor("Dana", :day), signed_in("chief"))
    for name in ["Dockers' union", "al-Qaeda"] { _ = dana.send(opening(name, "A wording", 22)) }
    for name in ["Dockers’ union", "al–Qaeda"] {
      expect dana.send(opening(name, "Another", 22)) fails e
        and e.message.contains("already has a ruling")
    }

    third = dana.send(opening("The pilots’ union", "A wording", 22))
    expect chief.send(correcting(third, "The pilots’ union", "DOCKERS‘ UNION")) fails e
      and e.message == "Another term already has that name."
    _ = dana.send(opening("Dockers union", "A wording", 22))
    expect dana.send(Server.stylebook.entries()).map(entry => entry.term)
      == ["Dockers' union", "al-Qaeda", "The pilots’ union", "Dockers union"]
  })
}

test "the form offers a term whatever kind of quote or dash is typed" with test_tabs {
  play(() => {
    dana = editor("Dana", :day)
    _ = dana.send(opening("‘A’ \"B\" C–D-E", "A wording", 22))
    tab = dana.open_tab("/post")
    tab.type("Term", each("'a' “b” c-d—e", "’A‘ ”B\" C\u{2010}D\u{2011}E"))
    expect tab.is_visible("Replace the wording for ‘A’ \"B\" C–D-E")
  })
}
