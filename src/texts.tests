import calls { Edit, ExportCall }
import server/scenarios { TestClient }
import ../share/dont_write { spellings_in }
import ../share/sameness { appearance, name_key }
import ./account { signed_in }
import ./desk { commenting, editor, objecting, opening, replacing }
import ./main { play }
import ./people
import ./terms { Heading }

// Sends the call with `text` in place of "TEXT", which its types might not let a test do.
fn status_with<T: Owned>(text: Str, sender: TestClient, call: ExportCall<T>) -> Int {
  sender.post(call.path, call.body.replace("TEXT", text)).status()
}

test "a name, a wording or a remark is accepted just if there's something to see" with scenarios {
  play(() => {
    (dana, eve, chief) = (editor("Dana", :day), editor("Eve", :evening), signed_in("chief"))
    town = dana.send(opening("The town", "Varnek", 12))
    heading = Heading { name: "The town", kind: :place }
    correction = Edit.of(copy heading, Heading { ..heading, name: "TEXT TEXT" })
    for (text, status) in [
      ("\u{a0}", 400),
      ("\u{200b}", 400),
      ("\u{200e} \u{ad}", 400),
      ("\u{200c}\u{2060}", 400),
      ("\u{2800}", 400),
      ("\\u0001", 400),
      ("\u{7f}\u{2800}\u{9f}", 400),
      ("\u{200e}é", 200),
    ] {
      expect status_with(text, dana, opening("TEXT", "Orla", 12)) == status
      expect status_with(text, dana, opening("The river", "TEXT", 12)) == status
      expect status_with(text, dana, replacing(town, 1, "TEXT", 12)) == status
      expect status_with(text, dana, opening("Hill", "Orla", 12, grounds: "TEXT")) == status
      expect status_with(text, eve, objecting(town, 1, "TEXT")) == status
      expect status_with(text, eve, commenting(town, 1, "TEXT")) == status
      expect status_with(text, eve, Server.account.rename(Edit.of("Eve", "TEXT"))) == status
      expect status_with(text, chief, Server.terms.correct(town, correction)) == status
      expect status_with(text, chief, Server.people.invite("TEXT TEXT", "a@example.com", none))
        == status
    }
  })
}

// Each character that draws nothing, with the plain text that it stands for.
fn blanks() -> List<(Char, Text)> {
  var found = List<(Char, Text)>()
  for code in 0..0x1_0000 {
    char = Char.of(code) else continue
    if char.is_space() or code == 0x2800 {
      found.push((char, " "))
    } else if unicode.category(char) is :control or unicode.is_default_ignorable(char) {
      found.push((char, ""))
    }
  }

  found
}

test "whatever draws nothing is a space or is hidden, in every wording, list and name" {
  for (char, plain) in blanks() {
    (dressed, bare) = ("{char}Port{char}Varnek{char}", "Port{plain}Varnek")
    expect (char, NewWording.of("{char}"), spellings_in("{char}")) == (char, none, [])
    expect (char, name_key(dressed)) == (char, name_key(bare))

    // The two joiners change how their neighbors are drawn.
    if char is not ('\u{200c}' | '\u{200d}') { expect (char, appearance(dressed)) == (char, bare) }
  }
}
