// How the paper is organized. Each district bureau brings out one or more local editions.
import time { Date }
import unicode
import server/store
import ../share/pages { CorrectionsPage }

pub type PlaceName = Text
  where not it.is_blank() and it.char_count() <= 60, "Enter a name of up to 60 characters."

pub data Bureau { name: PlaceName }

pub data BureauIndexes { name: store.Index<Text> }

pub BureauIndexes is store.Indexes<Text, Bureau> {
  fn add_keys(edit self, _id: Text, bureau: Bureau) {
    @name.add_unique(unicode.name_key(bureau.name))
  }
}

// On `day`, an edition left this bureau.
pub data Handover { day: Date, bureau_id: Text }

// `handovers` has none from before there were deadlines.
pub data Edition {
  name: PlaceName,
  bureau_id: Text,
  corrections_page: CorrectionsPage,
  handovers: List<Handover> = [],
}

// The bureau that had it when this day ended.
pub fn Edition.bureau_on(self, day: Date) -> Text {
  claim if every it in @handovers { it.day <= day } { result == @bureau_id }

  @handovers.first_where(it => day < it.day)?.bureau_id else @bureau_id
}

// Whether it's as `earlier` was, apart from a handover today.
pub fn Edition.has_same_past(self, earlier: Edition, today: Date) -> Bool {
  claim if result {
    every day: Date {
      if day < today { @bureau_on(day) == earlier.bureau_on(day) }
    }
  }

  if @bureau_id == earlier.bureau_id { return @handovers == earlier.handovers }
  @handovers == earlier.handovers + [Handover { day: today, bureau_id: earlier.bureau_id }]
}

pub fn Edition.hand_to(edit self, bureau_id: Str, today: Date) {
  if bureau_id == @bureau_id { return }
  @handovers.push(Handover { day: today, bureau_id: @bureau_id })
  @bureau_id = bureau_id
}

pub data EditionIndexes { name: store.Index<Text> }

pub EditionIndexes is store.Indexes<Text, Edition> {
  fn add_keys(edit self, _id: Text, edition: Edition) {
    @name.add_unique(unicode.name_key(edition.name))
  }
}
