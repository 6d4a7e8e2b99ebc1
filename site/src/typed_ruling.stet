// Takes what an editor has typed on Post a ruling to the replacement form of the term that she
// picks. It may have grounds, so it's only ever in memory, which signing in or out clears.
import form_state
import locale
import router
import ../../share/dont_write { spellings_in }

pub data TypedRuling {
  wording: Text = "",
  dont_write: Text = "",
  guidance: Text = "",
  grounds: Text = "",
  expires_at: Moment?,
}

var carried: (Text, TypedRuling)? = none

pub fn carry_to(term_id: Text, typed: TypedRuling) {
  @carried = (term_id, typed)
  router.push("/terms/{term_id}/replace")
}

pub fn carried_to(term_id: Str) -> TypedRuling? {
  if @carried?.0 == term_id { @carried?.1 } else { none }
}

// She may go elsewhere before the form has come, so this can't be left to the form.
task forget_on_leaving {
  restart on router.url

  if @carried is some((term_id, _)) and router.segments() != ["terms", term_id, "replace"] {
    @carried = none
  }
}

// The page keeps entries through a reload, as it wouldn't keep a field's first value.
pub fn enter_ruling(form_id: Str, typed: TypedRuling, starting_list: [Text]) {
  list = spellings_in("{starting_list.join("\n")}\n{typed.dont_write}")
  await form_state.enter(form_id, "wording", typed.wording)
  await form_state.enter(form_id, "dont_write", list.join("\n"))
  await form_state.enter(form_id, "guidance", typed.guidance)
  await form_state.enter(form_id, "grounds", typed.grounds)
  if typed.expires_at is some(at) and locale.utc_offset(at) is some(offset) {
    await form_state.enter(form_id, "expires_at", "{at + offset}".cut_last(':').0)
  }
}
