// Draws desks whose texts are in any mix of capitals, accents and spacing, and holds the search to
// a plain model, which knows each text as it was before it was dressed up.
import random
import server/scenarios { TestClient }
import ../share/statuses { Status }
import ./desk { commenting, editor, objecting, opening, replacing, reporter, wait_until }
import ./main { play }
import ./mentions { Line, Mentions }
import ./state { RulingId }

// These are in order. The two that sort alike are always opened in this order too.
const names: [Str] = ["apron", "Cafe", "Café", "Pier 9", "Pier 10", "Zone"]
const opening_order: [Size] = [4, 1, 5, 0, 2, 3]

const words: [Str] = ["as", "sea", "ease", "see", "a"]
const gaps: [Str] = [" ", "  ", "\n", "\u{a0}", " \r\n\r\n", " \u{301} "]

table forms_of(letter: Char) -> [Str] {
  'a'  => ["a", "A", "á", "A\u{30a}"]
  'e'  => ["e", "E", "É", "e\u{301}"]
  's'  => ["s", "S", "š", "Ş"]
  else => gaps
}

fn pick(edit rng: random.Rng, choices: [Str]) -> Text { choices[rng.below(choices.size)] }

fn draw_text(edit rng: random.Rng) -> Text {
  List.filled_by(1 + rng.below(3), _ => pick(edit rng, words)).join(" ")
}

fn dressed(edit rng: random.Rng, plain: Str) -> Text {
  var text = ""
  for letter in plain.chars { text.add(pick(edit rng, forms_of(letter))) }
  text
}

data Plain { line: Line, guidance: Text, remarks: List<Text> }

// Returns the term's rulings, newest first, as they'll be at 10:00.
fn draw_term(edit rng: random.Rng, name: Str, dana: TestClient, eve: TestClient) -> List<Plain> {
  var rulings = List<Plain>(), term_id = ""
  for number in 1..=1 + rng.below(3) {
    (wording, guidance) = (draw_text(edit rng), draw_text(edit rng))
    remarks = List.filled_by(rng.below(4), _ => draw_text(edit rng))
    status = if rng.below(2) == 0 { Status.lapsed } else { Status.provisional }
    until = if status is :lapsed { 10 } else { 22 }
    typed = dressed(edit rng, guidance)
    grounds = remarks.get(2).map(plain => dressed(edit rng, plain))
    if number == 1 {
      term_id = dana.send(opening(name, wording, until, typed, grounds: grounds))
    } else {
      dana.send(replacing(term_id, number - 1, wording, until, typed, grounds: grounds))
    }

    if remarks.size > 0 {
      dana.send(commenting(term_id, number, dressed(edit rng, remarks[0])))
    }

    if remarks.size > 1 {
      eve.send(objecting(term_id, number, dressed(edit rng, remarks[1])))
    }

    line = Line { id: RulingId { term_id, number }, term: name, wording, status }
    rulings.insert(0, Plain { line, guidance, remarks })
  }

  rulings
}

fn expected(rulings: [Plain], typed: Str, is_editor: Bool) -> Mentions {
  run = typed.trim()
  found = rulings.filter(it => {
    it.guidance.contains(run) or (is_editor and it.remarks.any(remark => remark.contains(run)))
  })

  Mentions { lines: if run.size < 3 { [] } else { found.map(it => it.line) } }
}

test "a search lists just the rulings that have it in one text" (seed: u32) with scenarios {
  set_time_limit(5m)
  play(() => {
    var rng = random.new(seed), terms = List.filled(names.size, List<Plain>())
    (dana, eve, rita) = (editor("Dana", :day), editor("Eve", :evening), reporter())
    for i in opening_order { terms[i] = draw_term(edit rng, names[i], dana, eve) }
    rulings = terms.flat_map(it => it)
    wait_until(10)
    for _ in 0..20 {
      source = " {draw_text(edit rng)} "
      typed = source[rng.below(3)..max(2, source.size - rng.below(3))]
      searching = Server.mentions.search(dressed(edit rng, typed))
      expect eve.send(searching) == expected(rulings, typed, true)
      expect rita.send(searching) == expected(rulings, typed, false)
    }
  })
}
