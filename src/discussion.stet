// What editors say to each other about a ruling. It may name sources, so reporters can't read it.
import server/backend { Tx }
import server/private_rows { Private }
import ./access { Editor }
import ./state { Remark, RemarkKind, RulingId, State }
import ./texts { NewRemark }

// Any editor may comment at any time, which is how the author's shift answers an objection.
export mutation comment(edit db: State, edit tx: Tx, id: RulingId, text: NewRemark) {
  author = access.as_editor(db, tx.user_id)
  _ = access.saved_ruling(db, id)
  add_remark(edit db, author, id, :comment, text, tx.now)
}

pub fn add_remark(
  edit db: State,
  author: Editor,
  id: RulingId,
  kind: RemarkKind,
  text: NewRemark,
  now: Moment,
) {
  key = (id.term_id, id.number, db.remarks.count_under(id.key()) + 1)
  db.remarks.insert(key, Private(author.id, Remark { kind, text, at: now }))
}
