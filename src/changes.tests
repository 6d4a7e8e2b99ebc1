import test_tabs { css }
import server/scenarios
import ./busy_desk { busy_desk }
import ./desk { editor, opening, replacing, supporting, wait_until }
import ./main { play }

with scenarios, test_tabs

test "the log says what each change meant at the time, newest first" {
  play(() => {
    busy = busy_desk()
    _ = (busy.eve.send(supporting(busy.blast, 2)), busy.omar.send(supporting(busy.blast, 2)))
    wait_until(18)
    busy.omar.send(replacing(busy.blast, 4, "gas explosion", 30))
    tab = busy.rita.open_tab("/changes")
    lines = tab.texts(css(".change p"))
    expect lines[..6] == [
      "Omar Haddad posted “gas explosion” in place of “blast”.",
      "“explosion” lapsed, and “blast” returned.",
      "“Varnek” lapsed, and “Varnik” returned.",
      "“bombing” lapsed, but had already been replaced.",
      "“blast” was ratified, but a newer ruling stayed in force.",
      "Eli Tanaka posted “Ilse Maršík”.",
    ]
    expect tab.texts(css(".time"))[..4] == ["6:00 PM", "5:00 PM", "4:00 PM", "4:00 PM"]
    expect lines.has("“exclusion zone” lapsed, which left no wording.")
    expect lines.has("“Varnik” was ratified.")

    // Ten rulings were posted, four were ratified, and four lapsed.
    expect lines.size == 18
  })
}

test "the log goes back three days" {
  play(() => {
    dana = editor("Dana", :day)
    _ = dana.send(opening("The town", "Varnek", 30))
    scenarios.kill()
    wait_until(3 * 24 + 10)
    scenarios.start([])
    tab = dana.open_tab("/changes")
    expect tab.texts(css("h2")) == ["Tuesday, March 2, 2027"]
    expect tab.texts(css(".change p")) == ["“Varnek” lapsed, which left no wording."]
  })
}
