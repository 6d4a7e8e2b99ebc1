import ../../src/stylebook { Deadline, Lapse }
import ./copy_check { findings_in, marks_in, ruled }

fn named(term: Str, wording: Text?, avoid: List<Text>) -> Entry {
  Entry { ..ruled(wording, avoid), term }
}

fn advice_lines(story: Str, entries: [Entry]) -> List<Text> {
  advice_on(marks_in(story, entries), entries).map(piece => {
    "{entries[piece.term].term}: {piece.forms.map(it => "{it.text} {it.count}").join(", ")}"
  })
}

test "each form is counted as the story has it, and once however many spellings it matches" {
  entry = named("Town", "Port Varnék", ["port varnék", "Port Varnek", "Warnek"])
  story = "Port Varnek, WARNEK, Port\nVar\u{ad}nek, port varnék, Warnek, Port Varnek, Port Varnék"
  expect advice_lines(story, [entry]) == ["Town: Port Varnek 3, WARNEK 1, port varnék 1, Warnek 1"]
}

test "advice goes by first mention, and then by name, whatever its capitals and accents" {
  entries = [
    named("Airport", "crash", ["wreck"]),
    named("Quarry", "rockfall", ["blast"]),
    named("Élevator", none, ["blast"]),
    named("docks", "explosion", ["blast", "bang"]),
    named("Zoo", "escape", ["breakout"]),
  ]

  expect advice_lines("breakout, blast, wreck, bang", entries) == [
    "Zoo: breakout 1",
    "docks: blast 1, bang 1",
    "Élevator: blast 1",
    "Quarry: blast 1",
    "Airport: wreck 1",
  ]
}

test "there's no advice on words that are right under another term, or inside a longer mark" {
  town = named("Town", "Varnek", ["Varneck"])
  expect advice_lines("Varneck", [town, named("Mayor", "Varneck", [])]).is_empty()
  expect advice_lines("Ana Varneck", [town, named("Mayor", "Anna Varneck", ["Ana Varneck"])])
    == ["Mayor: Ana Varneck 1"]
}

pub fn lapsing(term: Str, wording: Str, minutes: Int, avoid: List<Text> = []) -> Entry {
  deadline = Deadline { at: Moment.epoch() + 1m * minutes, minutes_left: minutes, is_soon: true }
  Entry { ..named(term, wording, avoid), change: Lapse { deadline, returning: none } }
}

test "each term that's used is warned of once, soonest first and then by name" {
  entries = [
    lapsing("Airport", "gas blast", 90),
    lapsing("Quarry", "blast", 30),
    lapsing("docks", "blast", 30),
    lapsing("Zoo", "escape", 10),
  ]

  findings = findings_in("A gas blast. GAS BLAST", entries)
  expect about_to_change(findings, entries).map(it => it.term) == ["docks", "Quarry", "Airport"]
}
