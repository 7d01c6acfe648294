// Random weeks of work on two complaints, compared with a clerk who writes up the record every
// midnight. The server has no such job, and works the record out when it's asked.
import calls { Seen }
import random
import time { Date }
import server/scenarios { move_clock }
import ../share/pages { Page }
import ./complaint { Appearance }
import ./duplicates
import ./helpers { Paper, april, deadlines, hand_over, march, pass_on, ran_in, small_paper }
import ./main { play }
import ./printings { Run }
import ./records

type Words = first | second

data Print { edition_id: Text, date: Date, page: Page, words: Words }

// `due` has each listed appearance, with its deadline once there's a wording. The clerk only moves
// one off a day with no paper when that night comes.
data Case {
  due: Map<Appearance, Date?>,
  wordings: List<Words> = [],
  allowed: Int? = none,
  prints: List<Print> = [],
  is_joined: Bool = false,
}

type Note = ended(errors: List<Appearance>, words: Words) | burial(page: Page, is_struck: Bool)
data Line { bureau_id: Text, date: Date, number: Int, edition_id: Text, note: Note }

data Clerk {
  paper: Paper,
  today: Date,
  cases: Map<Int, Case>,
  bureau_of: Map<Text, Text>,
  lines: List<Line> = [],
  no_paper: List<Date> = [],
}

fn Clerk.day(self, days_ahead: Int) -> Date { @today.plus_days(days_ahead) else never }

// Where a deadline will end, unless the days with no paper change.
fn Clerk.moved(self, due: Date) -> Date {
  if due >= @today and @no_paper.has(due) { @moved(due.plus_days(1) else never) } else { due }
}

fn Clerk.name(self, id: Str) -> Text {
  if id == @paper.gaya { "Gaya" } else if id == @paper.nawada { "Nawada" } else { "Patna" }
}

fn Clerk.fixes(self, print: Print, error: Appearance, words: Words) -> Bool {
  corrections_page = match @name(print.edition_id) {
    "Gaya" => 6
    "Patna" => 2
    else => 0
  }

  print.edition_id == error.edition_id
    and print.date > error.date
    and print.words == words
    and (print.page <= error.page or print.page == corrections_page)
}

fn Clerk.is_fixed(self, number: Int, error: Appearance, words: Words, by: Date) -> Bool {
  @cases[number].prints.any(it => it.date <= by and @fixes(it, error, words))
}

fn Clerk.start(edit self, number: Int, errors: [Appearance]) {
  due = @cases[number].allowed.map(days => @day(days))
  for error in errors { @cases[number].due[error] = due }
}

fn Clerk.list_new(edit self, number: Int, errors: [Appearance]) {
  @start(number, errors.filter(it => not @cases[number].due.has(it)))
}

fn Clerk.end_the_day(edit self) {
  for number, case in copy @cases {
    words = case.wordings.last() else continue
    for edition_id, bureau_id in copy @bureau_of {
      errors = case.due.keys().filter(it => it.edition_id == edition_id and case.due[it] == @today)
      if case.is_joined or errors.is_empty() { continue }
      if @no_paper.has(@today) {
        for error in errors { @cases[number].due[error] = @day(1) }
        continue
      }

      @lines.push(Line { bureau_id, date: @today, number, edition_id, note: :ended(errors, words) })
    }
  }

  @today = @day(1)
  move_clock(24h)
}

// ## The steps
// One that's refused changes nothing. The clerk says which extensions are, and other tests cover
// the other refusals.

fn pick<T: Copy + Owned>(edit rng: random.Rng, choices: [T]) -> T {
  copy choices[rng.below(choices.size)]
}

fn Clerk.take_a_step(edit self, edit rng: random.Rng) {
  (number, edition_id) = (1 + rng.below(2), pick(edit rng, @bureau_of.keys()))
  (meera, page) = (copy @paper.meera, Page(pick(edit rng, [1, 3, 6, 9])))
  match rng.below(18) {
    0 | 1 => {
      (words, days) = (pick(edit rng, Words.all), 1 + rng.below(4))
      helpers.approve(meera, number, words.name, days) catch _ { return }
      @cases[number].wordings.push(words)
      @cases[number].allowed = days
      @start(number, @cases[number].due.keys())
    }
    2 | 3 => {
      error = ran_in(edition_id, page, pick(edit rng, [march(1), @today]))
      helpers.list(meera, number, error) catch _ { return }
      @list_new(number, [error])
    }
    4 => {
      error = pick(edit rng, @cases[number].due.keys())
      helpers.unlist(meera, number, error, "Why") catch _ { return }
      @cases[number].due.swap_remove(error)
    }
    5 if @cases[1].is_joined or @cases[2].is_joined => {
      duplicate = if @cases[1].is_joined { 1 } else { 2 }
      meera.send(Server.duplicates.separate(duplicate, 3 - duplicate))
      @cases[duplicate].is_joined = false
      @start(duplicate, @cases[duplicate].due.keys())
    }
    5 => {
      helpers.join(meera, number, 3 - number) catch _ { return }
      @cases[number].is_joined = true
      @list_new(3 - number, @cases[number].due.keys())
    }
    6 => {
      bureau_id = pick(edit rng, [copy @paper.magadh, copy @paper.capital])
      hand_over(meera, edition_id, bureau_id)
      @bureau_of[edition_id] = bureau_id
    }
    7 | 8 => @extend(number, edition_id, pick(edit rng, [-1, 0, 1, 2, 3, 4, 30, 31]))
    9 => @strike_out(number, edition_id)
    10..=13 => @enter_or_remove(@day(pick(edit rng, [-2, -1, 0, 0, 1, 2, 3, 4, 30])))
    else => @record(number, edition_id, Run {
      date: @day(-rng.below(4)),
      page,
      version: @cases[number].wordings.size - rng.below(3) / 2,
    })
  }
}

fn Clerk.enter_or_remove(edit self, date: Date) {
  if @no_paper.has(date) {
    helpers.remove_day(@paper.meera, date)
    @no_paper.retain(it => it != date)
  } else {
    helpers.enter_day(@paper.meera, date)
    @no_paper.push(date)
  }
}

fn Clerk.extend(edit self, number: Int, edition_id: Str, days_ahead: Int) {
  (case, until) = (copy @cases[number], @day(days_ahead))
  moving = case.due.keys().filter(
    it => it.edition_id == edition_id
      and case.due[it] is some(day)
      and @today <= @moved(day) < until
  )
  if case.is_joined or days_ahead > 30 or moving.is_empty() {
    expect helpers.extend(@paper.meera, number, edition_id, until) fails e and e.kind is :invalid
    return
  }

  helpers.extend(@paper.meera, number, edition_id, until)
  for error in moving { @cases[number].due[error] = until }
}

fn Clerk.record(edit self, number: Int, edition_id: Str, run: Run) {
  (bureau_id, wordings) = (copy @bureau_of[edition_id], copy @cases[number].wordings)
  sender = if bureau_id == @paper.magadh { copy @paper.ravi } else { copy @paper.sunita }
  sender.send(helpers.recording(sender, number, edition_id, run)) catch _ { return }

  print = Print { edition_id, date: run.date, page: run.page, words: wordings[run.version - 1] }
  @cases[number].prints.push(print)

  earlier =
    @cases[number].due.keys().filter(it => it.edition_id == edition_id and it.date < run.date)
  counts = earlier.any(it => @fixes(print, it, print.words))
    and earlier.all(it => @is_fixed(number, it, print.words, @today))
  if print.words == wordings.last() and not counts {
    @lines.push(Line {
      bureau_id,
      date: run.date,
      number,
      edition_id,
      note: :burial(run.page, false),
    })
  }
}

fn Clerk.strike_out(edit self, number: Int, edition_id: Str) {
  shown = helpers.file(@paper.meera, number).editions.filter(it => it.id == edition_id)
  gone = shown.first()?.printings.last()?.printing else return
  @paper.meera.send(Server.printings.strike_out(number, gone, "Slip"))
  place = (copy gone.edition_id, gone.date, gone.page)
  @cases[number].prints.retain(it => (copy it.edition_id, it.date, it.page) != place)
  for edit line in @lines {
    if line.number == number
        and line.note is :burial(page, _)
        and (copy line.edition_id, line.date, page) == place {
      line.note = :burial(gone.page, true)
    }
  }
}

// ## What the clerk expects to see

fn Clerk.deadlines(self, number: Int) -> List<Text> {
  case = @cases[number]
  words = case.wordings.last() else return []
  if case.is_joined { return [] }
  @bureau_of.keys().filter_map(id => {
    owed =
      case.due.keys().filter(it => it.edition_id == id and not @is_fixed(number, it, words, @today))
    day = @moved(try owed.filter_map(it => case.due[it]).min())
    late: Text = if day < @today { " +{time.days_between(day, @today)}" } else { "" }
    some("{@name(id)} {day.day}/{day.month}{late}")
  })
}

fn Clerk.outcome(self, line: Line) -> Text {
  match line.note {
    :ended(errors, words) => if errors.all(it => @is_fixed(line.number, it, words, line.date)) {
      "met"
    } else {
      "missed"
    }
    :burial(_, is_struck) => if is_struck { "struck out by Meera: Slip" } else { "buried" }
  }
}

fn Clerk.check(self) {
  for number in [1, 2] { expect deadlines(@paper, number) == @deadlines(number) }

  for day in [march(1), april(1)] {
    for tally in @paper.ravi.send(Server.records.bureaus(day.year_month())).bureaus {
      own = @lines
        .filter(it => it.bureau_id == tally.id and it.date.month == day.month)
        .sorted_by(it => (it.date, it.number, @name(it.edition_id), it.note is :ended(_, _)))
      expect helpers.entries_of(@paper, tally.id, day)
        == own.map(it => "{it.date.day} #{it.number} {@name(it.edition_id)} {@outcome(it)}")
      expect [tally.met, tally.missed, tally.burials][..]
        == ["met", "missed", "buried"].map(word => own.count(it => @outcome(it) == word))
    }
  }
}

test "deadlines and the record agree with a clerk who writes them up each night" (seed: u32)
    with scenarios {
  set_time_limit(5m)
  play(() => {
    first_day = small_paper()
    move_clock(24h * 21)
    paper = helpers.signed_in_again(first_day)
    var rng = random.new(seed), cases = Map<Int, Case>()
    for error in [ran_in(paper.gaya, 3), ran_in(paper.patna, 1)] {
      cases[pass_on(paper.ravi, "Story", error)] = Case {
        due: Map.of([error], it => (copy it, none)),
      }
    }

    owners = [
      (copy paper.gaya, copy paper.magadh),
      (copy paper.nawada, copy paper.magadh),
      (copy paper.patna, copy paper.capital),
    ]
    var clerk = Clerk { paper, today: march(22), cases, bureau_of: Map.of(owners, it => copy it) }
    for _ in 0..20 {
      for _ in 0..8 { clerk.take_a_step(edit rng) }
      clerk.end_the_day()
      clerk.check()
    }
  })
}
