// Check copy's rule on capitals has two halves. A form in capitals applies only to words in
// capitals, so "IS" leaves "is" alone. And a wording in force may have other capitals, as in a
// headline.
import text_search
import unicode

// ## Which words a form applies to

pub type Case = capitals | ordinary

// "IS", "U.S." and "G7" are in capitals. "Is", "is" and "9" are ordinary.
pub fn case_of(text: Str) -> Case {
  is_in_capitals = not text.chars.any(unicode.is_lower) and text.chars.any(unicode.is_upper)
  if is_in_capitals { :capitals } else { :ordinary }
}

pub table applies_to(form: Case, words: Case) -> Bool {
  :capitals | :ordinary => false
  _         | _         => true
}

// ## A wording with other capitals

// Accents have to match. In capitals, Gießen has one more letter.
pub fn is_recased(text: Str, wording: Str) -> Bool {
  capitals = unicode.upper(wording)
  dotted = text.replace("ı", "i")
  has_same_letters = text_search.equals_no_case(dotted, wording.replace("ı", "i"))
    or (case_of(text) is :capitals and text_search.equals_no_case(dotted, capitals))
  text == capitals or (has_same_letters and do_dots_agree(text, wording))
}

// I is the capital of both i and ı. But ı is never another case of i, or of its Turkish capital İ.
fn do_dots_agree(text: Str, wording: Str) -> Bool {
  (written, ruled) = (each_i_in(text), each_i_in(wording))
  if written.size != ruled.size { return false }
  for place, letter in written {
    if letter != 'I' and ruled[place] != 'I' and (letter == 'ı') != (ruled[place] == 'ı') {
      return false
    }
  }

  true
}

fn each_i_in(text: Str) -> List<Char> {
  text.chars.list().filter(char => char is 'i' | 'I' | 'ı' | 'İ')
}
