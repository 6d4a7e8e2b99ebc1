// What the server saves, and the rules that every change has to follow.
import server/members
import server/private_rows { Private }
import server/saved_state
import server/store
import ../share/kinds { Kind }
import ../share/limits { max_provisional_time }
import ../share/sameness { name_key, strict_name_key }
import ../share/shifts { Shift }
import ./contradictions
import ./roles { Role }
import ./ruling { Ruling, Votes }
import ./schedule { Schedule }
import ./texts { RemarkText, TermName }

pub type UserName = Text
  where not it.is_blank() and it.char_count() <= 100, "Enter a name of up to 100 characters."

// Each chief who is added at start-up has this name, until they choose their own.
pub const start_up_name: UserName = "Desk chief"

// This can't be unique, because of those chiefs, and since an earlier release let people share one.
pub data NameIndexes { name: store.Index<Text> }

pub NameIndexes is store.Indexes<Text, UserName> {
  fn add_keys(edit self, _id: Text, name: UserName) { @name.add(name_key(name)) }
}

// Something that the desk has to find words for.
pub data Term { name: TermName, kind: Kind }

// `name` can't be unique, since earlier releases let in terms that differ only by a quote, a dash,
// a Turkish i, a braille blank or a control character. `State.rules` stops any more, and
// `strict_name` keeps those that are saved apart.
pub data TermIndexes { name: store.Index<Text>, strict_name: store.Index<Text> }

pub TermIndexes is store.Indexes<Text, Term> {
  fn add_keys(edit self, _id: Text, term: Term) {
    @name.add(name_key(term.name))
    @strict_name.add_unique(strict_name_key(term.name))
  }
}

// Each term's rulings are numbered from 1, in the order that they were posted.
pub data RulingId { term_id: Text, number: Int }
pub type RulingKey = (Text, Int)

pub fn RulingId.key(self) -> RulingKey { (@term_id, @number) }

// `wording` and `listed` find the rulings that a new one might contradict.
pub data RulingIndexes {
  closes: store.Index<Moment>,
  wording: store.Index<Text>,
  listed: store.Index<Text>,
}

pub RulingIndexes is store.Indexes<RulingKey, Ruling> {
  fn add_keys(edit self, _key: RulingKey, saved: Ruling) {
    @closes.add(saved.closes_at())
    @wording.add(name_key(saved.posting.wording))
    add_each(edit @listed, saved.posting.dont_write)
  }
}

fn add_each(edit index: store.Index<Text>, spellings: [Text]) {
  claim every key: Text {
    index.has(key)
      == ((old index).has(key) or any spelling in spellings { name_key(spelling) == key })
  }

  for spelling in spellings { index.add(name_key(spelling)) }
}

// A remark gives the author's grounds for a ruling, or the reason for an objection, or is a
// comment.
pub type RemarkKind = grounds | objection | comment
pub data Remark { kind: RemarkKind, text: RemarkText, at: Moment }

// This is the ruling's key, and then the remark's place in its discussion.
pub type RemarkKey = (Text, Int, Int)

// Each row's owner is the editor who wrote it.
pub type Remarks = store.Table<RemarkKey, Private<Remark>>

pub type State {
  // By user id. Others are shown these, and not email addresses.
  pub names: store.Table<Text, UserName, store.InMemory, NameIndexes> = store.Table(),

  // Each editor's shift, by user id. Anyone who isn't here is a reporter.
  pub roster: store.Table<Text, Shift> = store.Table(),
  pub schedule: Schedule = Schedule {},
  pub terms: store.Table<Text, Term, store.InMemory, TermIndexes> = store.Table(),
  pub rulings: store.Table<RulingKey, Ruling, store.InMemory, RulingIndexes> = store.Table(),
  pub remarks: Remarks = store.Table(),
}

pub State is store.Tables

pub fn State.term_ids(self) -> List<Text> {
  claim every id: Text { result.has(id) == (@terms.row(id) is not none) }

  @terms.all().keys()
}

pub fn State.has_term_named(self, name: Str) -> Bool {
  @terms.count_by(it => it.name, name_key(name)) > 0
}

// Each term's rulings are numbered from 1 with no gap, and the term exists. `State.invariants`
// makes this true of every state that a query or a mutation is given.
pub spec fn State.is_valid(self) -> Bool {
  every key: RulingKey {
    if @rulings.row(key) is not none {
      @terms.row(key.0) is not none
        and (key.1 == 1 or (key.1 > 1 and @rulings.row((key.0, key.1 - 1)) is not none))
    }
  }
}

pub proof fn new_state_is_valid() { claim State {}.is_valid() }

// `history` has all of the term's rulings and no others, in order from ruling 1.
pub spec fn State.has_history(self, term_id: Str, history: [Ruling]) -> Bool {
  (every i in 0..history.size { identical(@rulings.row((term_id, i + 1)), some(history[i])) })
    and every number: Int {
      (@rulings.row((term_id, number)) is not none) == (1 <= number <= history.size)
    }
}

pub fn State.history_of(self, term_id: Str) -> List<Ruling> {
  claim if @is_valid() { @has_history(term_id, result) }
  claim result.size == @rulings.count_under(term_id)

  rows = @rulings.all().under(term_id).to_list()
  spec keys = rows.map(row => row.0)
  prove every key: RulingKey {
    keys.has(key) == (key.0 == term_id and @rulings.row(key) is not none)
  }

  prove every i in 0..keys.size {
    every j in 0..i { keys[j].1 < keys[i].1 }
  }

  prove if @is_valid() {
    every i in 0..keys.size { keys[i].1 == i + 1 }
  } by {
    counts_from_one(keys, keys.size)
  }

  prove if @is_valid() {
    every i in 0..rows.size { rows[i].0 == (term_id, i + 1) }
  }

  spec fetched = rows
  var history = List<Ruling>()
  for done, (_, saved) in take rows {
    invariant history.size == done and every i in 0..done { identical(history[i], fetched[i].1) }

    history.push(saved)
  }

  history
}

// Numbers that rise from 1 with no gap are 1, 2, 3 and so on.
proof fn counts_from_one(keys: [RulingKey], count: Size) {
  require count <= keys.size
  require every i in 0..keys.size {
    every j in 0..i { keys[j].1 < keys[i].1 }
  }

  require every key in keys { key.1 == 1 or (key.1 > 1 and keys.has((key.0, key.1 - 1))) }
  claim every i in 0..count { keys[i].1 == i + 1 }

  if count > 0 { counts_from_one(keys, count - 1) }
}

// The ids of the terms that have had a provisional ruling at any moment after `time`.
pub fn State.terms_open_after(self, time: Moment) -> List<Text> {
  claim every key: RulingKey {
    if @rulings.row(key) is some(saved) and time < saved.closes_at() { result.has(key.0) }
  }

  claim result.all_distinct(id => id)
  claim if @is_valid() {
    every id in result { @terms.row(id) is not none }
  }

  var ids = List<Text>(), seen = Set<Text>()
  keys = @rulings.all_by(it => it.closes).after(time).keys()
  prove every key: RulingKey {
    if @rulings.row(key) is some(saved) and time < saved.closes_at() { keys.has(key) }
  }

  for done, (term_id, _) in keys {
    invariant every id: Text { seen.has(id) == ids.has(id) }
    invariant every i in 0..done { ids.has(keys[i].0) }

    if seen.add(term_id) { ids.push(term_id) }
  }

  ids
}

pub fn State.crew_of(self, shift: Shift) -> List<Text> {
  claim every id: Text { result.has(id) == (@roster.row(id) == shift) }

  @roster.all().keys().filter(id => @roster.get(id) == shift)
}

pub const database = saved_state.Database<State>.new()

// Users sign in with an email address that they've shown is theirs. Their session is in a cookie.
pub const store_options: saved_state.Options = saved_state.Options {
  members: members.Options {
    token_transport: :cookie,
    names: :confirmed_emails,
    top_role: Role.chief.rank(),  // This lets one chief remove another who has left.
  },
}

pub State is saved_state.Stored {
  keeps_members = true
  keeps_jobs = true
  staff_role = Role.chief.rank()

  // This runs after every change, and `stet prove` shows that no mutation breaks a rule.
  fn rules(before: State, after: State, edit tx: saved_state.Tx) {
    // A new table won't compile until it's listed here, and it should then have a rule.
    State { names: _, roster: _, schedule: _, terms: _, rulings: _, remarks: _ } = after
    is_chief = tx.role >= Role.chief.rank()
    change = Change { before, after, user_id: tx.user_id, is_chief, now: tx.now }

    var kept = tx.keeps_rule("only a chief sets someone else's name", change.may_set_names())
    proved require kept

    kept = tx.keeps_rule("nobody is given another account's name", change.shares_no_account_name())
    proved require kept

    kept = tx.keeps_rule("only a chief puts people on shifts", change.may_set_shifts())
    proved require kept

    kept = tx.keeps_rule("only a chief sets the hours", change.may_set_hours())
    proved require kept

    kept =
      tx.keeps_rule("a term is never removed, and only a chief renames it", change.may_edit_terms())
    proved require kept

    kept = tx.keeps_rule("a term isn't given another's name", change.shares_no_term_name())
    proved require kept

    kept = tx.keeps_rule(
      "an editor posts a ruling in their own name, to expire soon",
      change.posts_fairly(),
    )
    proved require kept

    kept =
      tx.keeps_rule("a new ruling doesn't contradict another term", change.contradicts_nothing())
    proved require kept

    kept = tx.keeps_rule("a ruling is never reworded, extended or removed", change.keeps_postings())
    proved require kept

    kept = tx.keeps_rule("voting ends when a ruling is ratified or expires", change.votes_in_time())
    proved require kept

    kept = tx.keeps_rule("an editor casts only their own vote", change.casts_own_vote())
    proved require kept

    kept = tx.keeps_rule("an editor's remark is their own, and stays", change.adds_own_remarks())
    proved require kept
  }

  // A start runs this too, with an empty `before`, on rows that may have come from a backup.
  fn invariants(before: State, after: State, edit checks: saved_state.Checks) {
    are_in_place = after.rulings.all_changes(before.rulings, (key, _, _) => after.is_in_place(key))
      and (before.rulings.size() > 0 or after.has_valid_rulings())

    checks.guard_rule("a ruling has a term, and its number leaves no gap", are_in_place)

    // For a start, the prover doesn't learn `are_in_place` from `have_passed`, so this names both.
    proved require if before.is_valid() and checks.have_passed() and are_in_place {
      after.is_valid()
    }
  }
}

fn State.is_in_place(self, key: RulingKey) -> Bool {
  (term_id, number) = key
  @terms.has(term_id) and (number == 1 or (number > 1 and @rulings.has((term_id, number - 1))))
}

fn State.has_valid_rulings(self) -> Bool {
  claim result == @is_valid()

  @rulings.all().keys().all(key => @is_in_place(key))
}

// What `State.rules` judges. Each rule has a method, in the same order.
type Change { before: read State, after: read State, user_id: Text, is_chief: Bool, now: Moment }

fn Change.may_set_names(self) -> Bool {
  @is_chief or @after.names.all_changes(@before.names, (id, _, _) => id == @user_id)
}

fn Change.shares_no_account_name(self) -> Bool {
  @after.names.all_changes(@before.names, (_, old_name, new_name) => {
    key = name_key(new_name else return true)
    is_unchanged = old_name is some(name) and name_key(name) == key
    is_chief_from_start_up = old_name is none and new_name == start_up_name
    is_unchanged or is_chief_from_start_up or @after.names.count_by(it => it.name, key) == 1
  })
}

fn Change.may_set_shifts(self) -> Bool {
  @is_chief or @after.roster.all_changes(@before.roster, (_, _, _) => false)
}

fn Change.may_set_hours(self) -> Bool { @is_chief or @after.schedule == @before.schedule }

fn Change.may_edit_terms(self) -> Bool {
  @after.terms.all_changes(@before.terms, (_, old_term, new_term) => {
    old_term is none or (new_term is not none and @is_chief)
  })
}

fn Change.shares_no_term_name(self) -> Bool {
  @after.terms.all_new_values(
    @before.terms,
    term => name_key(term.name),
    key => @after.terms.count_by(it => it.name, key) == 1,
  )
}

fn Change.posts_fairly(self) -> Bool {
  @after.rulings.all_changes(@before.rulings, (key, old_ruling, new_ruling) => {
    (none, some(added)) = (old_ruling, new_ruling) else return true
    @after.terms.has(key.0) and @before.is_fair_posting(key, added, @user_id, @now)
  })
}

fn Change.contradicts_nothing(self) -> Bool {
  @after.rulings.all_changes(@before.rulings, (key, old_ruling, new_ruling) => {
    (none, some(added)) = (old_ruling, new_ruling) else return true
    contradictions.find(@after, key.0, added.posting, @now) is none
  })
}

fn Change.keeps_postings(self) -> Bool {
  @after.rulings.all_changes(@before.rulings, (_, old_ruling, new_ruling) => {
    old_ruling is none or old_ruling?.posting == new_ruling?.posting
  })
}

fn Change.votes_in_time(self) -> Bool {
  @after.rulings.all_old_rows(@before.rulings, saved => {
    saved.ratified_at is none and @now < saved.posting.expires_at
  })
}

fn Change.casts_own_vote(self) -> Bool {
  @after.rulings.all_changes(@before.rulings, (_, old_ruling, new_ruling) => {
    (some(saved), some(voted)) = (old_ruling, new_ruling) else return true
    @before.is_own_vote(saved.votes, voted.votes, @user_id)
  })
}

fn Change.adds_own_remarks(self) -> Bool {
  @after.remarks.all_changes(@before.remarks, (_, old_remark, new_remark) => {
    old_remark is none and new_remark?.owner == @user_id and @before.roster.has(@user_id)
  })
}

fn State.is_fair_posting(self, key: RulingKey, added: Ruling, user_id: Str, now: Moment) -> Bool {
  (term_id, number) = key
  posting = added.posting
  number == @rulings.count_under(term_id) + 1
    and posting.author_id == user_id
    and posting.shift == @roster.get(user_id)
    and posting.crew == @crew_of(posting.shift)
    and posting.posted_at == now
    and now < posting.expires_at <= now + max_provisional_time
    and added.votes.size == 0
}

fn State.is_own_vote(self, earlier: Votes, later: Votes, user_id: Str) -> Bool {
  shift = @roster.get(user_id) else return false
  earlier.all((id, _) => id == user_id or later.has(id))
    and later.all((id, vote) => if id == user_id {
      vote.shift == shift
    } else {
      earlier.get(id) == vote
    })
}
