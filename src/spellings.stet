// A ruling's "Don't write" list, and how it's read from what an editor typed.
import calls
import ../share/dont_write { spellings_in }
import ../share/limits { max_spellings }
import ../share/sameness { spelling_of }
import ./texts { Wording }

// The list that a ruling with this wording gets, or a refusal.
pub fn read_list(typed: Str, wording: Str) -> List<Wording> {
  claim succeeds == is_fair_list(spellings_in(typed), wording)
  claim if succeeds { result == spellings_in(typed) }

  spellings = spellings_in(typed)
  if spellings.size > max_spellings {
    fail refusal("List up to {max_spellings} spellings. This has {spellings.size}.")
  }

  if spellings.first_where(spelling => spelling_of(spelling) == spelling_of(wording)) is some(own) {
    fail refusal("“{own}” is this ruling's own wording, so it can't be on the list.")
  }

  var list = List<Wording>()
  for spelling in spellings {
    list.push(Wording.of(spelling) else fail refusal("Keep each spelling to 160 characters."))
  }

  list
}

fn refusal(message: Str) -> calls.CallError { calls.invalid(message, field: "dont_write") }

pub spec fn is_fair_list(list: [Text], wording: Str) -> Bool {
  list.size <= 20
    and list.all_distinct(spelling => spelling_of(spelling))
    and every spelling in list {
      Wording.of(spelling) is not none and spelling_of(spelling) != spelling_of(wording)
    }
}
