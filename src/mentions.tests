import server/scenarios { TestClient, anonymous }
import ./account { signed_in }
import ./desk { commenting, editor, opening, reporter, supporting }
import ./main { play }
import ./people { invited }
import ./port_desk { PortDesk, port_desk }
import ./voting

with scenarios

fn found_by(reader: TestClient, typed: Str) -> List<Text> {
  reader.send(Server.mentions.search(typed)).lines.map(line => line.wording)
}

test "an editor finds a ruling by its guidance, grounds, objections or comments, and only once" {
  play(() => {
    dana = port_desk().dana
    expect found_by(dana, "imply") == ["explosion"]
    expect found_by(dana, "told us") == ["bombing"]
    expect found_by(dana, "calls it") == ["exclusion zone"]
    expect found_by(dana, "in writing") == ["exclusion zone"]
    expect found_by(dana, "harbor master") == ["exclusion zone", "bombing"]
  })
}

test "someone who isn't on a shift finds guidance, and nothing of the discussion" {
  play(() => {
    rita = port_desk().rita
    ((omar, omar_id), chief) = (invited("Omar", :overnight), signed_in("chief"))
    expect found_by(omar, "harbor master").size == 2
    chief.send(Server.people.set_shift(omar_id, none))
    for reader in [rita, omar, chief] {
      expect found_by(reader, "police") == ["explosion", "blast"]
      for typed in ["harbor master", "told us", "calls it", "in writing", "simon"] {
        expect reader.send(Server.mentions.search(typed)) == Mentions {}
      }
    }

    expect anonymous().send(Server.mentions.search("police")) fails e and e.kind is :signed_out
  })
}

test "a reason counts after its objection is taken back, and a ratified ruling says so" {
  play(() => {
    PortDesk { dana, eve, area, .. } = port_desk()
    _ = eve.send(Server.voting.take_back(RulingId { term_id: area, number: 1 }, none))
    _ = (eve.send(supporting(area, 1)), editor("Omar", :overnight).send(supporting(area, 1)))
    expect dana.send(Server.mentions.search("calls it")).lines.map(it => it.status) == [:ratified]
  })
}

test "the count of the rest starts after 50, and leaves out a discussion that can't be read" {
  play(() => {
    (dana, rita) = (editor("Dana", :day), reporter())
    for n in 1..=50 { _ = dana.send(opening("T{n}", "w{n}", 22, "Attribute it.")) }
    unguided = dana.send(opening("T0", "w0", 22))
    dana.send(commenting(unguided, 1, "Attribute it to the harbor master."))
    searching = Server.mentions.search("attribute")
    (hers, theirs) = (dana.send(searching), rita.send(searching))
    expect hers.lines.map(it => it.term) == List.filled_by(50, i => "T{i}") and hers.more == 1
    expect theirs.lines.map(it => it.term) == List.filled_by(50, i => "T{i + 1}")
    expect theirs.more == 0
  })
}

test "a stray accent before the words doesn't spoil a search" {
  play(() => {
    expect found_by(port_desk().dana, "\u{301} the harbor") == ["exclusion zone", "bombing"]
  })
}
