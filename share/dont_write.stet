// How a "Don't write" list is read from its field, which has a spelling on each line.
import ./sameness { spelling_of }
import ./tidying { visible_lines }

// Of the lines that are the same spelling, this keeps the first.
pub fn spellings_in(typed: Str) -> List<Text> {
  claim result.all_distinct(spelling => spelling_of(spelling))

  var spellings = List<Text>(), seen = Set<Text>()
  for line in visible_lines(typed) {
    invariant every spelling in spellings { seen.has(spelling_of(spelling)) }
    invariant spellings.all_distinct(spelling => spelling_of(spelling))

    if seen.add(spelling_of(line)) { spellings.push(line) }
  }

  spellings
}
