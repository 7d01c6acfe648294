// What the server saves. Rows are held in memory, and each change is synced to a log on disk before
// the reply is sent.
import server/members
import server/saved_state
import server/store
import ./paper { Bureau, BureauIndexes, Edition, EditionIndexes }
import ./roles { Role }

// A form shows the message that follows each `where`.
pub type UserName = Text
  where not it.is_blank() and it.char_count() <= 100, "Enter a name of up to 100 characters."

pub type State {
  // By user id. Show these to others, and not email addresses.
  pub names: store.Table<Text, UserName> = store.Table(),
  pub bureaus: store.Table<Text, Bureau, store.InMemory, BureauIndexes> = store.Table(),
  pub editions: store.Table<Text, Edition, store.InMemory, EditionIndexes> = store.Table(),

  // The id of the bureau that each person works at, by user id.
  pub postings: store.Table<Text, Text> = store.Table(),
}

pub State is store.Tables

pub const database = saved_state.Database<State>.new()

// Users sign in with an email address that they've shown is theirs. Their session is in a cookie.
pub const store_options: saved_state.Options = saved_state.Options {
  members: members.Options {
    token_transport: :cookie,
    names: :confirmed_emails,
    // So that an admin who leaves can be removed by another.
    top_role: Role.admin.rank(),
  },
}

pub State is saved_state.Stored {
  keeps_members = true
  keeps_jobs = true
  staff_role = Role.editor.rank()  // The lowest rank for an export that takes `Staff`.

  // This runs after every change, whichever mutation or job made it. If a rule is broken, nothing
  // is saved. `stet prove` shows that no change breaks a rule that has a `proved require`.
  fn rules(before: State, after: State, edit tx: saved_state.Tx) {
    State { names, bureaus, editions, postings } = after
    is_editor = tx.role >= Role.editor.rank()

    only_own_name = names.all_changes(before.names, (member_id, _, _) => member_id == tx.user_id)
    tx.guard_rule("only an editor can set someone else's name", only_own_name or is_editor)

    same_setup = bureaus.all_changes(before.bureaus, (_, _, _) => false)
      and editions.all_changes(before.editions, (_, _, _) => false)
      and postings.all_changes(before.postings, (_, _, _) => false)
    kept_setup = tx.keeps_rule("only an editor sets up the paper", is_editor or same_setup)
    proved require kept_setup
  }

  // These also run on every saved row when a new release starts.
  fn invariants(before: State, after: State, edit checks: saved_state.Checks) {
    State { bureaus, editions, postings, .. } = after

    places_stay = bureaus.all_changes(before.bureaus, (_, _, bureau) => bureau is not none)
      and editions.all_changes(before.editions, (_, _, edition) => edition is not none)
    checks.guard_rule("no bureau or edition is deleted", places_stay)

    bureaus_exist = editions.all_new_values(
      before.editions,
      edition => edition.bureau_id,
      id => bureaus.has(id),
    ) and postings.all_new_values(before.postings, id => id, id => bureaus.has(id))
    checks.guard_rule("an edition's or a person's bureau exists", bureaus_exist)
  }
}
