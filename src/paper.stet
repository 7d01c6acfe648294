// How the paper is organized. Each district bureau brings out one or more local editions.
import unicode
import server/store
import ../share/pages { CorrectionsPage }

pub type PlaceName = Text
  where not it.is_blank() and it.char_count() <= 60, "Enter a name of up to 60 characters."

pub data Bureau { name: PlaceName }

pub data BureauIndexes { name: store.Index<Text> }

pub BureauIndexes is store.Indexes<Text, Bureau> {
  fn add_keys(edit self, _id: Text, bureau: Bureau) {
    @name.add_unique(unicode.name_key(bureau.name))
  }
}

pub data Edition { name: PlaceName, bureau_id: Text, corrections_page: CorrectionsPage }

pub data EditionIndexes { name: store.Index<Text> }

pub EditionIndexes is store.Indexes<Text, Edition> {
  fn add_keys(edit self, _id: Text, edition: Edition) {
    @name.add_unique(unicode.name_key(edition.name))
  }
}
