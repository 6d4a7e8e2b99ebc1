// An editor's own vote on a ruling.
import calls
import icons { Icon }
import widgets/dialog
import widgets/toasts
import ../../share/statuses { Status }
import ../../src/cards { Card, MyVote }
import ../../src/voting { Ballot }

pub view VoteButtons(card: Card, vote: MyVote) {
  live decision = calls.deciding_on(vote.ballot)
  var is_objecting = false

  // Call this before asking, since an objection may be drawn behind the question.
  fn ballot_if(ratifies: Bool) -> Ballot? {
    if ratifies { vote.ballot } else { none }
  }

  if @is_objecting {
    <ObjectionForm card={card} on.close={@is_objecting = false}/>
    return
  }

  <div class="row">
    if vote.stance != :support {
      <button
        class="primary"
        aria-label="Support {card.wording}"
        on.click={
          agreed_to = ballot_if(vote.support_ratifies)
          if agreed_to is not none and not await confirm_ratifying(card) { return }
          announce(card.wording, await Server.voting.support(@decision.seen, agreed_to))
        }
      >
        <Icon name={icons.check}/>
        if vote.support_ratifies { "Support and ratify" } else { "Support" }
      </button>
    }
    if vote.stance != :object {
      <button aria-label="Object to {card.wording}" on.click={@is_objecting = true}>
        <Icon name={icons.hand}/>"Object"
      </button>
    }
    if vote.stance is some(stance) {
      <button
        class="ghost"
        aria-label="Take back my vote on {card.wording}"
        on.click={
          agreed_to = ballot_if(vote.taking_back_ratifies)
          if agreed_to is not none and not await confirm_ratifying(card) { return }
          announce(card.wording, await Server.voting.take_back(card.id, agreed_to))
        }
      >
        if stance is :support { "Take back my support" } else { "Take back my objection" }
      </button>
    }
  </div>
}

fn confirm_ratifying(card: Card) -> Bool {
  var detail = "Yours is the deciding vote. The ruling will no longer lapse, and voting will close."
  count = card.objected_before.size
  if count > 0 {
    detail.add(" {count.with_noun("editor", "editors")} objected to this wording before.")
  }

  await dialog.confirm("Ratify “{card.wording}”?", detail: detail, accept: "Ratify")
}

fn announce(wording: Str, status: Status) {
  if status is :ratified {
    toasts.show("“{wording}” is ratified.", kind: :success)
  } else {
    toasts.show("That's recorded. “{wording}” is still provisional.")
  }
}

view ObjectionForm(card: Card, on.close) {
  <form
    on.submit={
      await Server.voting.object(card.id, form)
      announce(card.wording, :provisional)
      on.close()
    }
  >
    <label>
      "Why do you object?"
      <textarea name="reason" rows="2" required autofocus></textarea>
    </label>
    <footer>
      <button class="primary">"Send objection"</button>
      <button type="button" on.click={on.close()}>"Cancel"</button>
    </footer>
  </form>
}
