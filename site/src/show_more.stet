// A long list is drawn a batch at a time, since a browser takes seconds over thousands of rows.

pub const batch_size = 50

// This goes below a list of `total` items, of which the first `shown` are drawn.
pub view ShowMore(edit shown: Size, total: Size, singular: Str, plural: Str) {
  if total <= @shown { return }
  <p class="row more">
    <span class="muted">{(total - @shown).with_noun("more {singular}", "more {plural}")}</span>
    <button on.click={@shown += batch_size}>"Show more {plural}"</button>
  </p>
}
