// What Check copy marks, by subject. What may touch a form is in word_edges.tests, and
// capitals_model.tests and wrapping_model.tests hold it to plain models.
import text_search { Span }
import unicode

pub fn ruled(wording: Text?, avoid: List<Text>) -> Entry {
  Entry {
    id: "",
    term: "",
    kind: :other,
    status: :ratified,
    wording,
    guidance: "",
    lapse: none,
    change: none,
    avoid,
  }
}

pub fn findings_in(story: Str, entries: [Entry]) -> Findings {
  Checker(entries.map(forms_of)).check(story)
}

pub fn marks_in(story: Str, entries: [Entry]) -> List<Mark> { findings_in(story, entries).marks }

pub fn flagged(story: Str, entries: [Entry]) -> List<Text> {
  marks_in(story, entries).map(mark => mark.text)
}

// ## Which forms are marked

test "an old wording is flagged in any case, but not inside another word" {
  expect flagged("KIEV: Kiev's Kievan past. Kyiv, KYIV", [ruled("Kyiv", ["Kiev"])])
    == ["KIEV", "Kiev"]
}

test "an old wording is let through inside a current one, but not the other way round" {
  expect flagged("A gas blast. The Blast.", [ruled("gas blast", ["blast"])]) == ["Blast"]
  expect flagged("A gas blast. The blast.", [ruled("blast", ["gas blast"])]) == ["gas blast"]
  expect flagged("chicken Kiev", [ruled("Kyiv", ["Kiev"]), ruled("chicken Kiev", [])]).is_empty()
}

test "a wrong form that only shares some words with a wording in force is flagged" {
  entries = [ruled("gas blast", []), ruled("scene", ["blast site", "natural gas"])]
  expect flagged("The gas blast site", entries) == ["blast site"]
  expect flagged("A natural gas blast", entries) == ["natural gas"]
}

test "the marks in any story are in order, and don't overlap" (picks: List<u8>) {
  pieces = ["é", "e", "e\u{301}", "İ", "ß", "'", "’", " ", "\n"]
  story = picks.map(pick => Text(pieces[Int(pick) % pieces.size])).join("")
  var reached = 0
  for mark in marks_in(story, [ruled("é", ["e e", "ss", "i'"]), ruled(none, ["e", "\u{301}"])]) {
    expect reached <= mark.span.start < mark.span.end
    reached = mark.span.end
  }
}

// ## Capitals and accents

test "accents count, and so do capitals that the desk has ruled against" {
  expect flagged("Marsik and Maršík", [ruled("Maršík", [])]) == ["Marsik"]
  expect flagged("old town, Old Town, OLD TOWN", [ruled("Old Town", ["old town"])]) == ["old town"]
}

test "a form in capitals is found whatever its accents, but not with any small letter" {
  entries = [ruled("ÉTA", []), ruled("Group of Seven", ["G7", "ООН", "GIESSEN"])]
  expect flagged("ETA, Eta, éta, ÉTA, G7, g7, ООН, оон, GIEßEN", entries) == ["ETA", "G7", "ООН"]
  expect flagged("U\u{ad}S, u\u{ad}s", [ruled("U.S.", ["\u{200e}US"])]) == ["U\u{ad}S"]
}

test "a form in capitals that's passed over costs no other form its mark" {
  entries = [ruled("USAID", ["US AID"]), ruled("relief", ["aid convoy", "convoy route"])]
  expect flagged("Send us aid convoy news", entries) == ["aid convoy"]
  expect flagged("Send us aid convoy route news", entries) == ["convoy route"]
  expect flagged("Send aid convoy route news", entries) == ["aid convoy"]
  expect flagged("Send us aid convoy route news", entries + [ruled(none, ["aid convoy route"])])
    == ["aid convoy route"]
}

test "a wording in force that's in capitals lets through its small letters, unless they're listed" {
  expect flagged("Nato, NATO, nato", [ruled("NATO", ["Nato"])]) == ["Nato"]
  expect flagged("Nato, NATO, nato", [ruled("NATO", ["nato"])]) == ["nato"]
  expect flagged("A new start. Start.", [ruled("NEW START", []), ruled("outset", ["start"])])
    == ["Start"]
}

test "the wording in force isn't flagged in a dateline's capitals" {
  expect flagged("GIESSEN, Giessen", [ruled("Gießen", [])]) == ["Giessen"]
  expect flagged("IŞIK, ISIK", [ruled("Işık", [])]) == ["ISIK"]
  expect flagged("DİYARBAKIR, DIYARBAKIR, Diyarbakir", [ruled("Diyarbakır", [])]) == ["Diyarbakir"]
}

test "Turkish capitals pass as others do, with a ß or beside English ones, unless they're listed" {
  expect flagged("GİESSEN, Gİessen", [ruled("Gießen", [])]) == ["Gİessen"]
  expect flagged("DİYARBAKIR AIRPORT", [ruled("Diyarbakır Airport", [])]).is_empty()
  expect flagged("DİYARBAKIR DIYARBAKIR", [ruled("Diyarbakır", ["DİYARBAKIR"])]) == ["DİYARBAKIR"]
}

// These are the ways to write each letter of a wording, by English or Turkish rules, and then a way
// that makes it another letter.
const recasings: [(Str, [Str], Str)] = [
  ("i", ["i", "I", "İ", "I\u{307}"], "ı"),
  ("ı", ["ı", "I"], "i"),
  ("ı", ["ı", "I"], "İ"),
  ("İ", ["İ", "i", "I"], "ı"),
  ("I", ["I", "ı", "i"], "í"),
  ("ş", ["ş", "Ş"], "S"),
]

test "a wording passes in any mix of capitals, and not with a letter changed" (
  picks: [(u8, u8); 4],
  changed: u8,
) {
  var wording = "r", recased = "R", misspelled = "R"
  for i, (letter, way) in picks {
    (own, ways, other) = recasings[Int(letter) % recasings.size]
    written = ways[Int(way) % ways.size]
    wording.add(own)
    recased.add(written)
    misspelled.add(if i == Int(changed) % picks.size { other } else { written })
  }

  entries = [ruled(wording, [])]
  expect flagged("{recased} {misspelled}", entries) == [misspelled]
}

// ## Spacing and line breaks

test "a line break or a curly apostrophe doesn't hide a wording" {
  entry = ruled("Dockers' Hall", ["Workers' Hall", "Hall"])
  expect flagged("Workers’\nHall, Dockers’ Hall", [entry]) == ["Workers’ Hall"]
}

test "an old wording is found across extra spaces, and after a word that ends as it starts" {
  entries = [ruled("Kyiv Oblast", ["Kiev region"]), ruled("Ossining", ["Sing Sing"])]
  expect flagged("in the Kiev \nregion", entries) == ["Kiev region"]
  expect flagged("in the Kiev  region", entries) == ["Kiev region"]
  expect flagged("closing Sing Sing", entries) == ["Sing Sing"]
}

test "two of the rarer line breaks aren't a blank line between words, nor a wrap after a hyphen" {
  entries = [ruled(none, ["Kiev region", "al-Qaeda"])]
  rare = each("\u{2028}", "\u{c}")
  expect flagged("Kiev{rare}region, al-{rare}Qaeda", entries) == ["Kiev region", "al-Qaeda"]
  expect flagged("Kiev{rare}{rare}region, al-{rare}{rare}Qaeda", entries) == ["Kiev region"]
}

test "a wording in force may be wrapped after a rare dash, where a wrong form isn't found" {
  dash = each("\u{2015}", "\u{5be}")
  (wrapped, whole) = ("Tel{dash}\nAviv", "Tel{dash}Aviv")
  expect flagged(wrapped, [ruled(whole, ["Aviv"])]).is_empty()
  expect flagged("{wrapped}, {whole}", [ruled(none, [whole])]) == [whole]
}

test "a word that was split only to fit the line passes" {
  expect flagged(each("Ki-\nev", "Ki\u{ad}\nev"), [ruled("Kyiv", ["Kiev"])]).is_empty()
}

type Word = sing | closing | gas | blast

table Gap     | text: Str {
  space       | " "
  spaces      | "   "
  tab         | "\t"
  no_break    | "\u{a0}"
  line        | "\n"
  padded_line | " \r\n  "
  paragraph   | "\n \n"
  comma       | ", "
}

fn Gap.is_within_phrase(self) -> Bool { self is not (:paragraph | :comma) }

// This reads the story as a list of words, and never looks at its text.
test "just the old wordings are found, however a story is laid out" (words: List<(Word, Gap)>) {
  var story = "", expected = List<Span>(), last_start = 0
  for i, (word, gap) in words {
    start = story.size
    story.add(word.name)
    previous = if words.get(i - 1) is some((it, joint)) and joint.is_within_phrase() {
      some(it)
    } else {
      none
    }

    if word is :blast and previous != :gas { expected.push(Span { start, end: story.size }) }
    if word is :sing and previous == :sing and last_start >= (expected.last()?.end else 0) {
      expected.push(Span { start: last_start, end: story.size })
    }

    last_start = start
    story.add(gap.text)
  }

  entries = [ruled("Ossining", ["sing sing"]), ruled("gas blast", ["blast"])]
  expect marks_in(story, entries).map(mark => mark.span) == expected
}

// ## Differences that nobody can see

test "the wording in force isn't flagged for a difference that nobody can see" {
  expect flagged("Mars\u{30c}i\u{301}k", [ruled("Maršík", [])]).is_empty()
  expect flagged("Kyiv", [ruled("Kyiv\u{200e}", [])]).is_empty()
  expect flagged("al\u{2011}Qaeda", [ruled("al-Qaeda", [])]).is_empty()
}

type Source = typed | decomposed | typeset | from_the_web | from_a_file

// Each of these looks the same on the screen.
fn Source.write(self, text: Str) -> Text {
  match self {
    :typed => text
    :decomposed => unicode.nfd(text)
    :typeset => text.replace(" ", "\u{a0}").replace("-", "\u{2011}").replace("r", "r\u{ad}")
    :from_the_web => "\u{200e}{text.replace(" ", "\u{200b} ")}\u{200e}"
    :from_a_file => "\u{1}{text.replace(" ", "\u{2800}\u{1} ").replace("r", "r\u{9f}")}"
  }
}

test "what's flagged depends on how the words look, and not on where they were copied from" {
  (of_ruling, of_story) = (each(Source.all), each(Source.all))
  entry = ruled(of_ruling.write("Groß-Gérau Port"), [of_ruling.write("groß-gérau port")])
  for right in ["Groß-Gérau Port", "Groß-Gérau port", "GROSS-GÉRAU PORT"] {
    expect flagged("At {of_story.write(right)}.", [entry]).is_empty()
  }

  for wrong in ["groß-gérau port", "Groß-Gerau Port", "Gross-Gérau Port", "GROSS-GERAU PORT"] {
    expect flagged("At {of_story.write(wrong)}.", [entry]).size == 1
  }
}

// ## A wording in force, just as the desk has it

test "a wording in force that was pasted with a joiner or an accent at its edge isn't flagged" {
  wording = each("\u{200c}Port Varnek", "\u{fe0f}Port Varnek", "Port Varnek \u{301}")
  expect flagged("At {wording}, not Varnek.", [ruled(wording, ["Varnek"])]) == ["Varnek"]
}

// The desk has these two wordings in force, and whatever is drawn as spellings to avoid.
test "a wording in force, as the desk has it, isn't flagged for anything that the desk avoids" (
  in_force: [[u8; 4]; 2],
  avoided: [[u8; 3]; 4],
) {
  wordings = in_force.map(picks => odd_wording(picks))
  avoid = avoided.map(picks => odd_wording(picks)) + wordings.flat_map(near_misses)
  entries = wordings.map(wording => ruled(wording, avoid)) + [ruled(none, avoid + wordings)]
  for wording in wordings {
    for story in ["Then {wording} came.", "Then {wording.replace("-", "-\n")} came."] {
      expect marks_in(story, entries).map(mark => mark.span) == []
    }
  }
}

fn odd_wording(picks: [u8]) -> Text {
  pieces = "a|A|é|e\u{301}|İ|ß|ς|'|’|-|–|.| |\u{ad}|\u{200c}|\u{200d}|\u{fe0f}|\u{301}|\u{2800}|\u{1}".split(
    '|'
  ).list()
  unicode.words(picks.map(pick => Text(pieces[Int(pick) % pieces.size])).join("")).join(" ")
}

fn near_misses(wording: Text) -> List<Text> {
  [unicode.upper(wording), text_search.fold(wording)]
    + unicode.words(wording).map(word => Text(word))
}

// ## Known limits

test "the limits that README.md gives are real" {
  (listed, story) = each(
    ("al-Qaeda", "al Qaeda, al- Qaeda, \u{430}l-Qaeda"),
    ("Kiev region", "Kiev\n\nregion, Kiev \u{301} region"),
    ("Kiev", "Kievs #KievNews"),
    ("US$", "US$bn"),
    ("基辅", "在基辅市"),
    ("키예프", "키예프에서"),
    ("$US", "$US5"),
    ("Turkey", "Talks in Turkey"),
  )

  expect flagged(story, [ruled(none, [listed]), ruled("turkey", [])]).is_empty()
}

test "the right words that README.md says may be marked are" {
  expect flagged("a male suspect", [ruled(none, ["Malé"])]) == ["male"]
  expect flagged("a “special operation”", [ruled("\"special operation\"", [])]).size == 1
}
