// Proves that a reader's name and contact details reach no other bureau. Nothing calls this code.
// main.stet claims that only a complaint's file and its amendment can look at a saved reader.
import calls { Edit }
import time { YearMonth }
import extra/data_table { Query }
import server/backend { Now, Tx, User }
import server/private_rows { Private }
import ./account
import ./board
import ./complaint { Appearance, Reader }
import ./desk
import ./files
import ./intake { Details, ReaderDetails }
import ./records
import ./register
import ./roles { Role }
import ./state { State }

// A refusal could give a reader away too, so it's compared like any reply.
type Answer<T, E> = replied(T) | refused(E)

fn answer_to<T, E>(call: fn() -> T fails E) -> Answer<T, E> {
  :replied(call() catch refusal { return :refused(refusal) })
}

// A complaint, and someone else who might have made it.
pub data Swap { number: Int, other: Reader }

// Returns the data as it would then be, or none if this person may know the reader. It doesn't ask
// access.stet, whose mistakes it would share.
fn Swap.hidden_from(self, db: State, user_id: Str, rank: Int) -> State? {
  owner = try db.readers.get(@number)?.owner
  if rank >= Role.editor.rank() or db.postings.get(user_id) == owner { return none }
  var swapped = copy db
  swapped.readers.put(@number, Private(owner, @other))
  swapped
}

// This is for any complaint's file, including one that the hidden reader's has joined.
pub fn no_file_tells(db: State, user: User, now: Now, number: Int, swap: Swap) -> ProofOnly<Bool>
    fails nothing {
  claim result

  swapped = swap.hidden_from(db, user.id, user.role) else return proof_only(true)
  first = answer_to(() => files.open(user, db, now, number))
  second = answer_to(() => files.open(user, swapped, now, number))
  proof_only(identical(first, second))
}

// The rest of the queries that a bureau may use. Add a case for each new one.
pub type Question =
  | me
  | desk
  | board
  | editions
  | register(Query)
  | history(number: Int, count: Int)
  | record(YearMonth?)
  | entries(bureau_id: Text, month: YearMonth?)

pub fn no_other_query_tells(
  db: State,
  user: User,
  now: Now,
  question: Question,
  swap: Swap,
) -> ProofOnly<Bool> fails nothing {
  claim result

  swapped = swap.hidden_from(db, user.id, user.role) else return proof_only(true)
  match question {
    :me => agree(db, swapped, it => account.me(user, it))
    :desk => agree(db, swapped, it => desk.mine(user, it, now))
    :board => agree(db, swapped, it => board.editions(user, it, now))
    :editions => agree(db, swapped, it => intake.editions(user, it))
    :register(query) => agree(db, swapped, it => register.list(user, it, query))
    :history(number, count) =>
      agree(db, swapped, it => files.earlier_history(user, it, number, count))
    :record(month) => agree(db, swapped, it => records.bureaus(user, it, now, month))
    :entries(id, month) => agree(db, swapped, it => records.entries(user, it, now, id, month))
  }
}

fn agree<T, E>(db: State, swapped: State, ask: fn(State) -> T fails E) -> ProofOnly<Bool> {
  (first, second) = (answer_to(() => ask(db)), answer_to(() => ask(swapped)))
  proof_only(identical(first, second))
}

// An amendment says what it replaces, so this rules out testing a guess at the reader.
pub fn no_amendment_tells(
  take db: State,
  edit tx: Tx,
  number: Int,
  change: Edit<Details>,
  swap: Swap,
) -> ProofOnly<Bool> fails nothing {
  claim result

  var swapped = swap.hidden_from(db, tx.user_id, tx.role) else return proof_only(true)

  // `State.invariants` keeps this true.
  if db.readers.get(swap.number)?.owner
      != (db.complaints.get(swap.number)?.report.bureau_id else "") {
    return proof_only(true)
  }

  first = answer_to(() => intake.amend(edit db, edit tx, number, change))

  // allow(lost-edit): Only the reply is compared. `amend` claims what it saves.
  second = answer_to(() => intake.amend(edit swapped, edit tx, number, change))
  proof_only(identical(first, second))
}

// `amend` claims that it saves the headline and text that it returns. Those are the ones that were
// entered, so no reader can get into them.
pub fn amending_returns_what_was_entered(
  edit db: State,
  edit tx: Tx,
  number: Int,
  was: Details,
  entered: Details,
) -> Bool fails nothing {
  claim result

  saved = intake.amend(edit db, edit tx, number, Edit.of(was, entered)) catch _ { return true }
  saved == entered
}

// Passing a complaint on saves its reader nowhere but in its own private row.
pub fn passing_on_makes_no_copy(
  take db: State,
  edit tx: Tx,
  details: Details,
  seen: Appearance,
  is_for_bureau: Bool,
  other: ReaderDetails,
) -> ProofOnly<Bool> fails nothing {
  claim result

  var swapped = copy db
  other_details = Details { ..details, reader: other }
  first = answer_to(() => intake.pass_on(edit db, edit tx, details, seen, is_for_bureau))

  // allow(lost-edit): It's compared below.
  second =
    answer_to(() => intake.pass_on(edit swapped, edit tx, other_details, seen, is_for_bureau))
  proof_only(
    identical(first, second)
      and identical(swapped, State { ..db, readers: swapped.readers })
      and if first is :replied(number) { swapped.readers.differs_only_at(db.readers, number) }
  )
}
