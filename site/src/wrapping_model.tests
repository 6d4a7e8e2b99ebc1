// Draws forms that have hyphens, and stories that are wrapped anywhere, and holds Check copy to a
// plain model, which reads both as words and the joints between them.
import random
import text_search { Span }
import ./copy_check { marks_in, ruled }

// A form has only the first three. The third is as in "pre- and post-war".
type Joint = space | hyphen | hanging_hyphen | line | hyphen_and_line | hyphen_and_paragraph

table ways_to_write(joint: Joint) -> [Str] {
  :space                => [" ", "\u{a0}"]
  :hyphen               => ["-", "\u{2011}"]
  :hanging_hyphen       => ["- ", "\u{2010}\t "]
  :line                 => ["\n"]
  :hyphen_and_line      => ["-\n", "- \r\n  ", "\u{2010}\u{200b}\n\u{a0}", "-\u{2028}"]
  :hyphen_and_paragraph => ["-\n\n", "-\r\n \r\n"]
}

table stands_for(in_story: Joint, in_form: Joint) -> Bool {
  :space or :line                     | :space          => true
  :hyphen or :hyphen_and_line         | :hyphen         => true
  :hanging_hyphen or :hyphen_and_line | :hanging_hyphen => true
  _                                   | _               => false
}

const vocabulary: [Str] = ["al", "pre"]

// Each word but the last is followed by its joint.
data Run { words: List<Text>, joints: List<Joint> }

fn draw_run(edit rng: random.Rng, most_words: Size, joints: [Joint]) -> Run {
  size = 1 + rng.below(most_words)
  Run {
    words: List.filled_by(size, _ => Text(vocabulary[rng.below(vocabulary.size)])),
    joints: List.filled_by(size - 1, _ => joints[rng.below(joints.size)]),
  }
}

// Returns the text, and where each word is in it.
fn Run.write(self, edit rng: random.Rng) -> (Text, List<Span>) {
  var text = "", spans = List<Span>()
  for i, word in @words {
    spans.push(Span { start: text.size, end: text.size + word.size })
    text.add(word)
    ways = ways_to_write(@joints.get(i) else continue)
    text.add(ways[rng.below(ways.size)])
  }

  (text, spans)
}

fn Run.has_at(self, from: Size, to: Size, form: Run) -> Bool {
  if @words[from..to] != form.words { return false }
  for i, joint in form.joints {
    if not stands_for(@joints[from + i], joint) { return false }
  }

  true
}

// Each mark comes with the positions of the wrong forms that it's for.
fn expected_marks(story: Run, spans: [Span], right: Run, wrong: [Run]) -> List<(Span, List<Size>)> {
  var marks = List<(Span, List<Size>)>(), reached = 0, excused_to = 0
  for from in 0..spans.size {
    for to in reverse from + 1..=spans.size {
      if story.has_at(from, to, right) { excused_to = to }
      forms = List.filled_by(wrong.size, i => Size(i)).filter(i => story.has_at(from, to, wrong[i]))
      if forms.is_empty() or to <= excused_to or from < reached { continue }
      marks.push((Span { start: spans[from].start, end: spans[to - 1].end }, forms))
      reached = to
    }
  }

  marks
}

test "a form, right or wrong, is found wherever the story's lines break" (seed: u32) {
  var rng = random.new(seed)
  for _ in 0..50 {
    story = draw_run(edit rng, 6, Joint.all)
    right = draw_run(edit rng, 3, Joint.all[..3])
    wrong = List.filled_by(4, _ => draw_run(edit rng, 3, Joint.all[..3]))
    (text, spans) = story.write(edit rng)
    var entries = wrong.map(form => ruled(none, [form.write(edit rng).0]))
    entries.push(ruled(right.write(edit rng).0, []))
    expect (text, marks_in(text, entries).map(mark => (mark.span, mark.terms.sorted())))
      == (text, expected_marks(story, spans, right, wrong))
  }
}
