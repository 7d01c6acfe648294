// A small paper for scenes to use, and the steps and readings that they share. A scene starts on
// 1 March 2027, at 14:30 in India. Starting the server and signing in are in main.tests,
// account.tests and people.tests.
import calls { Edit, ExportCall, Seen }
import test_tabs { BrowserTab, css }
import time { Date }
import server/scenarios { TestClient, wait }
import ../share/advice { Advice }
import ../share/due { DaysAllowed }
import ../share/pages { CorrectionsPage, Move, Page }
import ./account { signed_in }
import ./appearances { EditionPage }
import ./calendar { DayName }
import ./complaint { Appearance, Headline, Passage }
import ./extensions
import ./files { ComplaintFile }
import ./intake { Details, ReaderDetails }
import ./no_paper { NoPaperDay }
import ./people { invited }
import ./setup { EditionDetails }
import ./printings { Run }
import ./rulings
import ./duplicates { Replacement }
import ./board
import ./desk
import ./records { Outcome }

// Meera is the standards editor. Ravi's bureau, Magadh, has the Gaya and Nawada editions, and
// Sunita's, Capital, has Patna. Gaya's corrections page is 6, Patna's is 2, and Nawada has none.
pub data Paper {
  meera: TestClient,
  ravi: TestClient,
  sunita: TestClient,
  magadh: Text,
  capital: Text,
  gaya: Text,
  nawada: Text,
  patna: Text,
}

pub fn small_paper() -> Paper {
  (meera, _) = invited("Meera", :editor)
  magadh = meera.send(Server.setup.add_bureau("Magadh"))
  capital = meera.send(Server.setup.add_bureau("Capital"))
  Paper {
    ravi: invited("Ravi", bureau_id: magadh).0,
    sunita: invited("Sunita", bureau_id: capital).0,
    gaya: meera.send(Server.setup.add_edition(magadh, "Gaya", 6)),
    nawada: meera.send(Server.setup.add_edition(magadh, "Nawada", none)),
    patna: meera.send(Server.setup.add_edition(capital, "Patna", 2)),
    meera,
    magadh,
    capital,
  }
}

// A session ends after 30 days.
pub fn signed_in_again(paper: Paper) -> Paper {
  Paper { ..paper, meera: signed_in("meera"), ravi: signed_in("ravi"), sunita: signed_in("sunita") }
}

// ## Days

pub fn february(day: Int) -> Date { Date.of(2027, 2, day) else never }
pub fn march(day: Int) -> Date { Date.of(2027, 3, day) else never }
pub fn april(day: Int) -> Date { Date.of(2027, 4, day) else never }

// Waits until a clock in India shows this time, such as "23:59", on that day.
pub fn wait_until(day: Date, clock: Str) {
  wait((time.parse("{day}T{clock}:00+05:30") else never) - Clock.now())
}

pub fn on_march(day: Int) { wait_until(march(day), "10:00") }

// ## What people do

pub fn ran_in(edition_id: Str, page: Page, date: Date = february(27)) -> Appearance {
  Appearance { edition_id, date, page }
}

pub fn details(headline: Headline, contact: Str = "98350 12345") -> Details {
  reader = ReaderDetails { name: "Asha", contact }
  Details { headline, problem: "The figure is wrong.", reader }
}

pub fn pass_on(client: TestClient, headline: Headline, seen: Appearance) -> Int {
  client.send(Server.intake.pass_on(details(headline), seen))
}

pub fn list(client: TestClient, number: Int, appearance: Appearance) {
  line = EditionPage { edition_id: appearance.edition_id, page: appearance.page }
  client.send(Server.appearances.list(number, appearance.date, [line]))
}

pub fn unlist(client: TestClient, number: Int, appearance: Appearance, reason: Passage) {
  client.send(Server.appearances.unlist(number, appearance, reason))
}

pub fn approve(
  client: TestClient,
  number: Int,
  words: Passage = "The cost is ₹12 crore.",
  days: DaysAllowed = 3,
) {
  client.send(Server.rulings.approve(Seen.of(file(client, number).basis), words, days))
}

pub fn turning_down(client: TestClient, number: Int) -> ExportCall<()> {
  Server.rulings.dismiss(Seen.of(file(client, number).basis), "No error.")
}

pub fn turn_down(client: TestClient, number: Int) { client.send(turning_down(client, number)) }

pub fn extend(client: TestClient, number: Int, edition_id: Str, until: Date) {
  client.send(Server.extensions.extend(number, edition_id, until, "Press broke down"))
}

pub fn enter_day(client: TestClient, date: Date, name: DayName = "Press holiday") {
  client.send(Server.no_paper.enter(date, name))
}

pub fn remove_day(client: TestClient, date: Date, name: DayName = "Press holiday") {
  client.send(Server.no_paper.remove(Seen.of(NoPaperDay { date, name })))
}

// This is for an edition's first move, from the page that it was set up with.
pub fn move_page(client: TestClient, edition_id: Str, from: Page, to: Page, since: Date) {
  seen = Seen.of(CorrectionsPage { at_first: from })
  client.send(Server.setup.move_corrections_page(edition_id, seen, Move { since, page: to }))
}

pub fn hand_over(client: TestClient, edition_id: Str, bureau_id: Str) {
  editions = client.send(Server.setup.bureaus()).flat_map(it => copy it.editions)
  was = editions.first_where(it => it.id == edition_id)?.details else panic("no such edition")
  _ = client.send(Server.setup.edit_edition(edition_id, Edit.of(was, EditionDetails {
    ..was,
    bureau_id,
  })))
}

// The call that a form would make, if it were opened now.
pub fn recording(client: TestClient, number: Int, edition_id: Str, run: Run) -> ExportCall<()> {
  shown = file(client, number)
  advice = advice_in(shown, edition_id, run)
  Server.printings.record(number, edition_id, Seen.of(shown.wordings.size), advice, run)
}

fn advice_in(shown: ComplaintFile, edition_id: Str, run: Run) -> Advice? {
  line = try shown.editions.first_where(it => it.id == edition_id)
  wording = try shown.wordings.get(run.version - 1)
  line.yardstick.advise(run.date, run.page, run.version, wording.approved_on, shown.today)
}

// Records a printing of the latest wording.
pub fn record(client: TestClient, number: Int, edition_id: Str, page: Page, date: Date = march(2)) {
  version = file(client, number).wordings.size
  client.send(recording(client, number, edition_id, Run { date, page, version }))
}

// Strikes out the edition's printing on this page.
pub fn strike_out(
  client: TestClient,
  number: Int,
  edition_id: Str,
  page: Page,
  reason: Passage = "Typing slip",
) {
  printings = file(client, number).editions.flat_map(line => line.printings.map(it => it.printing))
  printing = printings.first_where(it => it.edition_id == edition_id and it.page == page)
    else panic("no such printing")
  client.send(Server.printings.strike_out(number, printing, reason))
}

// This confirms whatever words the two files have.
pub fn joining(client: TestClient, duplicate: Int, main: Int) -> ExportCall<()> {
  (own, other) = (file(client, duplicate), file(client, main))
  confirmed = own.wordings.last()
    .map(it => Replacement { ended: it.text, kept: other.wordings.last()?.text else "" })
  Server.duplicates.join(Seen.of(own.basis), Seen.of(other.basis), confirmed)
}

pub fn join(client: TestClient, duplicate: Int, main: Int) {
  client.send(joining(client, duplicate, main))
}

// ## What people see

pub fn standings(paper: Paper, number: Int) -> List<Text> {
  file(paper.meera, number).editions.map(line => "{line.name} {line.standing.name}")
}

// Each edition that has a deadline, with its day, and how many days overdue it is.
pub fn deadlines(paper: Paper, number: Int) -> List<Text> {
  file(paper.meera, number).editions.filter_map(line => {
    due = try line.due
    late: Text = if due.days_overdue == 0 { "" } else { " +{due.days_overdue}" }
    some("{line.name} {due.day.day}/{due.day.month}{late}")
  })
}

pub fn file(client: TestClient, number: Int) -> ComplaintFile {
  client.send(Server.files.open(number))
}

// Each bureau's deadlines met, deadlines missed and burials, in the month of this day.
pub fn tallies(paper: Paper, day: Date = march(1)) -> List<Text> {
  found = paper.meera.send(Server.records.bureaus(day.year_month()))
  found.bureaus.map(it => "{it.name} {it.met}, {it.missed}, {it.burials}")
}

// A bureau's entries for the month of this day.
pub fn entries_of(paper: Paper, bureau_id: Str, day: Date = march(1)) -> List<Text> {
  found = paper.sunita.send(Server.records.entries(bureau_id, day.year_month()))
  found.entries.map(it => "{it.date.day} #{it.number} {it.edition} {outcome_word(it.outcome)}")
}

table outcome_word(outcome: Outcome) -> Text {
  :met                     => "met"
  :missed                  => "missed"
  :buried                  => "buried"
  :struck_out(who, reason) => "struck out by {who}: {reason}"
}

// What Meera's desk counts, which Editions has to agree with.
pub fn overdue_count(paper: Paper) -> Int {
  count = paper.meera.send(Server.board.editions()).sum(it => it.overdue)
  tab = paper.meera.open_tab("/")
  expect tab.texts(css(".stats > div"))[3] == "Overdue {count}"
  tab.close()
  count
}

pub fn ravis_desk(paper: Paper) -> List<Int> {
  paper.ravi.send(Server.desk.mine()).bureau?.jobs.map(it => it.number) else panic("he's posted")
}

pub fn texts_at(client: TestClient, address: Str, selector: Str) -> List<Text> {
  tab = client.open_tab(address)
  texts = tab.texts(css(selector))
  tab.close()
  texts
}

pub const search_box = "input[type=search]"

// Returns the text of each element that fits `selector`, once the search has been made.
pub fn found(tab: BrowserTab, search: Str, selector: Str) -> List<Text> {
  tab.type(css(search_box), search)
  wait(1s)
  tab.texts(css(selector))
}

// ## Complaints to start from

// A story that ran in Gaya on page 3, Nawada on 5 and Patna on 1, and has an approved wording.
pub fn worded_bridge_story(paper: Paper, days: DaysAllowed = 3) -> Int {
  number = pass_on(paper.ravi, "Bridge", ran_in(paper.gaya, 3))
  list(paper.meera, number, ran_in(paper.nawada, 5))
  list(paper.meera, number, ran_in(paper.patna, 1))
  approve(paper.meera, number, days: days)
  number
}

// The same a day later, when a paper has come out that could carry the correction.
pub fn bridge_story(paper: Paper) -> Int {
  number = worded_bridge_story(paper)
  wait(24h)
  number
}

// The small paper, with the worded bridge story as #1. The days of March in `no_paper` were entered
// before it. Sunita then passed on `others`, from Patna's page 1.
pub fn bridge_paper(days: DaysAllowed = 3, no_paper: [Int] = [], others: [Headline] = []) -> Paper {
  paper = small_paper()
  for day in no_paper { enter_day(paper.meera, march(day)) }
  _ = worded_bridge_story(paper, days)
  for headline in others { _ = pass_on(paper.sunita, headline, ran_in(paper.patna, 1)) }
  paper
}

// These all came in on 1 March, and it's now the 2nd.
// 1. Bridge: Gaya has buried it, Nawada owes it, and Patna has corrected it.
// 2. Exam: Gaya owes it for two days' papers, and Patna printed the first of two wordings.
// 3. Rally: resolved.
// 4. Rally size: joined to 3.
// 5. Flood: awaiting wording.
pub fn busy_paper() -> Paper {
  paper = small_paper()
  Paper { meera, ravi, sunita, gaya, nawada, patna, .. } = paper
  bridge = worded_bridge_story(paper)
  exam = pass_on(sunita, "Exam", ran_in(patna, 4, february(25)))
  for day in [20, 21] { list(meera, exam, ran_in(gaya, 2, february(day))) }
  approve(meera, exam, "First")

  rally = pass_on(sunita, "Rally", ran_in(patna, 1))
  join(meera, pass_on(ravi, "Rally size", ran_in(patna, 1)), rally)
  approve(meera, rally)
  _ = pass_on(meera, "Flood", ran_in(nawada, 1))

  wait(24h)
  record(ravi, bridge, gaya, 9)
  record(sunita, bridge, patna, 1)
  record(sunita, exam, patna, 4)
  approve(meera, exam, "Second")
  record(sunita, rally, patna, 2)
  paper
}
