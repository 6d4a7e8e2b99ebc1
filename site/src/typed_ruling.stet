// Takes what an editor has typed on Post a ruling to the replacement form of the term that she
// picks. It may have grounds, so it's only ever in memory, which signing in or out clears.
import form_state
import locale
import router
import ../../share/dont_write { spellings_in }

pub data TypedRuling {
  wording: Text = "",
  dont_write: Text = "",
  guidance: Text = "",
  grounds: Text = "",
  expires_at: Moment?,
}

var carried: (Text, TypedRuling)? = none

pub fn carry_to(term_id: Text, typed: TypedRuling) {
  @carried = (term_id, typed)
  router.push("/terms/{term_id}/replace")
}

// She may go elsewhere before the form has come, so this can't be left to the form.
task forget_on_leaving {
  restart on router.url

  if @carried is some((term_id, _)) and router.segments() != ["terms", term_id, "replace"] {
    @carried = none
  }
}

pub const replacement_form_id = "replacement"

// Goes inside the replacement form, and fills it with any ruling that was carried to this term.
//
// It enters each text as if she had typed it, because the page puts back only what was typed after
// a reload or Forward. Text that was just assigned to `typed` would be lost.
pub view CarriedRuling(term_id: Text, starting_list: List<Text>, edit typed: TypedRuling) {
  task fill_form {
    restart on term_id

    (to, ruling) = @carried else return
    if to != term_id { return }

    list = spellings_in("{starting_list.join("\n")}\n{ruling.dont_write}")
    await enter("wording", ruling.wording)
    await enter("dont_write", list.join("\n"))
    await enter("guidance", ruling.guidance)
    await enter("grounds", ruling.grounds)

    // If she left this blank, the form keeps its suggestion.
    at = ruling.expires_at else return
    if field_text(at) is some(text) { await enter("expires_at", text) }

    // Just after the clocks go back, that text names two moments, so this says which she chose.
    @typed.expires_at = at
  }
}

fn enter(field: Str, text: Str) { await form_state.enter(replacement_form_id, field, text) }

// A date field takes local time to the minute, as in "2027-03-01T22:00". A Moment is written with
// seconds and a zone too, which follow its last colon.
fn field_text(at: Moment) -> Text? {
  local = at + try locale.utc_offset(at)
  "{local}".cut_last(':').0
}
