// The editors' discussion of a ruling.
import icons { Icon }
import widgets/relative_time { RelativeTime }
import ../../src/cards { Card, ShownRemark }
import ../../src/discussion

pub view Discussion(card: Card) {
  var is_writing = false

  <div class="discussion">
    for i, remark in card.remarks key i { <RemarkRow remark={remark}/> }
    if @is_writing {
      <CommentForm card={card} on.close={@is_writing = false}/>
    } else {
      <div class="row">
        <button class="link" aria-label="Comment on {card.wording}" on.click={@is_writing = true}>
          "Comment"
        </button>
        <small class="end"><Icon name={icons.lock}/>" Only editors see the discussion"</small>
      </div>
    }
  </div>
}

view RemarkRow(remark: ShownRemark) {
  <div class="remark">
    <small>
      <b>{remark.author}</b>
      match remark.kind {
        :grounds => " explained "
        :objection => <b class="danger">" objected "</b>
        :comment => " commented "
      }
      <RelativeTime at={remark.at} is_past={true}/>
    </small>
    <p>{remark.text}</p>
  </div>
}

view CommentForm(card: Card, on.close) {
  <form
    on.submit={
      await Server.discussion.comment(card.id, form)
      on.close()
    }
  >
    <textarea name="text" aria-label="Your comment" rows="2" required autofocus></textarea>
    <footer>
      <button class="primary">"Send comment"</button>
      <button type="button" on.click={on.close()}>"Cancel"</button>
    </footer>
  </form>
}
