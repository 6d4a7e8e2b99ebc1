// What the server saves, and the rules that every change has to follow.
import server/members
import server/saved_state
import server/store
import ../share/shifts { Shift }
import ./roles { Role }

pub type UserName = Text
  where not it.is_blank() and it.char_count() <= 100, "Enter a name of up to 100 characters."

pub type State {
  // By user id. Others are shown these, and not email addresses.
  pub names: store.Table<Text, UserName> = store.Table(),

  // Each editor's shift, by user id. Anyone who isn't here is a reporter.
  pub roster: store.Table<Text, Shift> = store.Table(),
}

pub State is store.Tables

pub const database = saved_state.Database<State>.new()

// Users sign in with an email address that they've shown is theirs. Their session is in a cookie.
pub const store_options: saved_state.Options = saved_state.Options {
  members: members.Options {
    token_transport: :cookie,
    names: :confirmed_emails,
    top_role: Role.chief.rank(),  // This lets one chief remove another who has left.
  },
}

pub State is saved_state.Stored {
  keeps_members = true
  keeps_jobs = true
  staff_role = Role.chief.rank()

  // This runs after every change, and `stet prove` shows that no mutation breaks a rule.
  fn rules(before: State, after: State, edit tx: saved_state.Tx) {
    State { names, roster } = after
    is_chief = tx.role >= Role.chief.rank()

    only_own_name = names.all_changes(before.names, (id, _, _) => id == tx.user_id)
    kept_names = tx.keeps_rule("only a chief sets someone else's name", is_chief or only_own_name)
    proved require kept_names

    same_roster = roster.all_changes(before.roster, (_, _, _) => false)
    kept_roster = tx.keeps_rule("only a chief puts people on shifts", is_chief or same_roster)
    proved require kept_roster
  }
}
