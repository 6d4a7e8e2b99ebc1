// The fields that every new ruling has, and what will come of posting it.
import locale
import ../../share/limits { quorum }
import ../../share/outlook { Outlook, returning_at }
import ../../src/schedule { Stint }
import ./layout { Field }
import ./parts { day_and_time, what_follows }
import ./typed_ruling { TypedRuling }

pub view ProposalFields(
  edit typed: TypedRuling,
  stints: List<Stint>,
  outlook: List<Outlook>,
  on.cancel,
) {
  <Field
    label="Wording"
    name="wording"
    class="wording"
    required
    autocomplete="off"
    value={edit @typed.wording}
  />
  <div>
    <label>
      "Don't write (optional)"
      <textarea
        name="dont_write"
        rows="3"
        placeholder="One spelling on each line"
        value={edit @typed.dont_write}
      ></textarea>
    </label>
  </div>
  <div>
    <label>
      "Guidance for reporters (optional)"
      <textarea name="guidance" rows="2" value={edit @typed.guidance}></textarea>
    </label>
  </div>
  <div>
    <label>
      "Grounds, which only editors see (optional)"
      <textarea name="grounds" rows="2" value={edit @typed.grounds}></textarea>
    </label>
  </div>
  <ExpiryField expires_at={edit @typed.expires_at} stints={stints} outlook={outlook}/>
  <footer>
    <button class="primary">"Post ruling"</button>
    <button type="button" on.click={on.cancel()}>"Cancel"</button>
  </footer>
}

view ExpiryField(edit expires_at: Moment?, stints: List<Stint>, outlook: List<Outlook>) {
  <div class="expiry">
    <div>
      <label>
        "Good until"
        <input
          type="datetime-local"
          name="expires_at"
          value={edit @expires_at}
          form-value={exact_text(@expires_at)}
          required
        />
      </label>
    </div>
    <div class="segmented">
      for stint in stints[..min(stints.size, 2)] key stint.ends_at {
        <button
          type="button"
          class="small"
          aria-pressed={@expires_at == stint.ends_at}
          on.click={@expires_at = stint.ends_at}
        >
          "End of the {stint.shift.label} shift"
        </button>
      }
    </div>
  </div>

  at = @expires_at else return

  <p class="alert consequence">
    "Unless {quorum} editors from other shifts ratify it by {day_and_time(at)}, "
    "it lapses and {what_follows(returning_at(outlook, at))}."
  </p>
  if stints.first() is some(next) and at <= next.starts_at {
    <p class="alert warning">"That leaves the {next.shift.label} shift no time to ratify it."</p>
  }
}

// Just after the clocks go back, a field's text names two moments, and a form reads it as the
// first. At any other time this is none, since a field that has a form-value isn't put back after a
// reload.
fn exact_text(expires_at: Moment?) -> Text? {
  at = try expires_at
  if locale.utc_offset(at - 2h) == locale.utc_offset(at) { none } else { "{at}" }
}
