// The printings that were buried when they were recorded. A printing's verdict can change
// afterwards, so these are saved apart from it.
part of state

pub data Strike { by: Text, reason: Passage }

// `bureau_id` is the bureau that recorded it.
pub data Burial { printing: Printing, bureau_id: Text, strike: Strike? = none }

pub data BurialIndexes {
  printed_in: store.Index<(Int, Int)>,

  // Those that aren't struck out, by complaint and by where they ran.
  standing: store.Index<(Int, Text, Date, Int)>,
}

pub BurialIndexes is store.Indexes<(Int, Int), Burial> {
  fn add_keys(edit self, key: (Int, Int), burial: Burial) {
    Printing { edition_id, date, page, .. } = burial.printing
    @printed_in.add((date.year, date.month))
    if burial.strike is none { @standing.add_unique((key.0, edition_id, date, page)) }
  }
}

pub fn State.add_burial(edit self, number: Int, printing: Printing, bureau_id: Str) {
  @burials.insert((number, @burials.count_under(number)), Burial { printing, bureau_id })
}

// Does nothing unless this printing was recorded as a burial.
pub fn State.strike_burial(edit self, number: Int, printing: Printing, strike: Strike) {
  place = (number, copy printing.edition_id, printing.date, Int(printing.page))
  (key, burial) = @burials.find(it => it.standing, place) else return
  @burials.put(key, Burial { ..burial, strike })
}
