// What the server saves. Rows are held in memory, and each change is synced to a log on disk before
// the reply is sent.
part burials
part changes
part join_lemmas
part joins
part lasting
part rules

import time { Date }
import server/members
import server/private_rows { Private }
import server/saved_state
import server/store
import ../share/days
import ./calendar { NoPaperDays }
import ./complaint { Appearance, Complaint, Passage, Printing, Reader, Report, Stage }
import ./history { Deed, Event }
import ./paper { Bureau, BureauIndexes, Edition, EditionIndexes }
import ./roles { Role }

// A form shows the message that follows each `where`.
pub type UserName = Text
  where not it.is_blank() and it.char_count() <= 100, "Enter a name of up to 100 characters."

pub type State {
  // By user id. Show these to others, and not email addresses.
  pub names: store.Table<Text, UserName> = store.Table(),
  pub bureaus: store.Table<Text, Bureau, store.InMemory, BureauIndexes> = store.Table(),
  pub editions: store.Table<Text, Edition, store.InMemory, EditionIndexes> = store.Table(),

  // The id of the bureau that each person works at, by user id.
  pub postings: store.Table<Text, Text> = store.Table(),

  // The user id of whoever last sent each invitation, by the id of the person invited. A row may
  // outlast its acceptance, and the earliest invitations have none.
  pub inviters: store.Table<Text, Text, store.InMemory, InviterIndexes> = store.Table(),

  // By number, from 1.
  pub complaints: store.Table<Int, Complaint, store.InMemory, ComplaintIndexes> = store.Table(),

  // By complaint. The owner is the bureau that took it, or "" for the standards desk.
  pub readers: store.Table<Int, Private<Reader>> = store.Table(),

  // By complaint, and then in the order that things happened.
  pub history: store.Table<(Int, Int), Event, store.InMemory, HistoryIndexes> = store.Table(),

  // By complaint, and then in the order that they were recorded.
  pub burials: store.Table<(Int, Int), Burial, store.InMemory, BurialIndexes> = store.Table(),

  // The name of each day with no paper, by its date.
  pub no_paper_days: NoPaperDays = store.Table(),
}

pub State is store.Tables

pub data InviterIndexes { sender: store.Index<Text> }

pub InviterIndexes is store.Indexes<Text, Text> {
  fn add_keys(edit self, _invitee_id: Text, sender_id: Text) { @sender.add(sender_id) }
}

pub data ComplaintIndexes {
  stage: store.Index<Int>,
  source: store.Index<Text>,
  joined_to: store.Index<Int>,

  // The year and month of each of its deadlines.
  due_in: store.Index<(Int, Int)>,
}

pub ComplaintIndexes is store.Indexes<Int, Complaint> {
  fn add_keys(edit self, _number: Int, complaint: Complaint) {
    claim every key: Int {
      @stage.has(key) == ((old @stage).has(key) or key == Int(complaint.stage()))
    }

    claim every id: Text {
      @source.has(id) == ((old @source).has(id) or complaint.report.bureau_id == id)
    }

    claim every main: Int {
      @joined_to.has(main) == ((old @joined_to).has(main) or complaint.handling == :joined(main))
    }

    claim every month: (Int, Int) {
      @due_in.has(month)
        == ((old @due_in).has(month)
          or complaint.deadlines.any(it => it.day.year == month.0 and it.day.month == month.1))
    }

    @stage.add(Int(complaint.stage()))
    if complaint.report.bureau_id is some(id) { @source.add(id) }
    if complaint.handling is :joined(number) { @joined_to.add(number) }
    for deadline in complaint.deadlines { @due_in.add((deadline.day.year, deadline.day.month)) }
  }
}

// So that an appearance's removal is found without reading through any number of notes.
pub data HistoryIndexes { unlisted_from: store.Index<Int> }

pub HistoryIndexes is store.Indexes<(Int, Int), Event> {
  fn add_keys(edit self, key: (Int, Int), event: Event) {
    if event.deed is :unlisted(_, _) { @unlisted_from.add(key.0) }
  }
}

pub const database = saved_state.Database<State>.new()

// Users sign in with an email address that they've shown is theirs. Their session is in a cookie.
pub const store_options: saved_state.Options = saved_state.Options {
  members: members.Options {
    token_transport: :cookie,
    names: :confirmed_emails,
    // So that an admin who leaves can be removed by another.
    top_role: Role.admin.rank(),
  },
}

// Saves a change to a complaint, along with the line of history that says what it was.
pub fn State.save(
  edit self,
  tx: saved_state.Tx,
  number: Int,
  take complaint: Complaint,
  take deed: Deed,
) {
  @complaints.put(number, complaint)
  @log(tx, number, deed)
}

pub fn State.log(edit self, tx: saved_state.Tx, number: Int, take deed: Deed) {
  @history.insert((number, @history.count_under(number)), Event {
    by: tx.user_id,
    at: tx.now,
    deed,
  })
}

// The claims use these.

pub spec fn State.is_owed(self, number: Int, edition_id: Str) -> Bool {
  @complaints.row(number) is some(complaint) and complaint.is_owed_by(edition_id)
}

// None if it has been joined or turned down.
pub spec fn State.active(self, number: Int) -> Complaint? {
  if @complaints.row(number)?.handling == :active { @complaints.row(number) } else { none }
}

// Since `before`, this complaint has become `expected`, and no other has changed.
pub spec fn State.has_saved(self, before: State, number: Int, expected: Complaint) -> Bool {
  @complaints.row(number) == expected and @complaints.differs_only_at(before.complaints, number)
}

// The history has all that it had `before`, and each new line is this person's.
pub spec fn State.only_adds_lines(self, before: State, user_id: Str) -> Bool {
  every key: (Int, Int) {
    @history.row(key) == before.history.row(key)
      or (before.history.row(key) is none and @history.row(key)?.by == user_id)
  }
}

// These look up what a saved row refers to, which is always there.

pub fn State.complaint(self, number: Int) -> Complaint {
  @complaints.get(number) else panic("no complaint is deleted")
}

pub fn State.edition(self, id: Str) -> Edition {
  @editions.get(id) else panic("no edition is deleted")
}

pub fn State.bureau_name(self, id: Str) -> Text {
  @bureaus.get(id)?.name else panic("no bureau is deleted")
}

pub fn State.source_name(self, report: Report) -> Text {
  if report.bureau_id is some(id) { "{@bureau_name(id)} bureau" } else { "Standards desk" }
}

pub fn State.stored_reader(self, number: Int) -> Private<Reader> {
  @readers.get(number) else panic("each complaint is saved with its reader")
}
