// How the paper is organized.
import unicode
import server/store

pub type PlaceName = Text
  where not it.is_blank() and it.char_count() <= 60, "Enter a name of up to 60 characters."

pub data Bureau { name: PlaceName }

pub data BureauIndexes { name: store.Index<Text> }

pub BureauIndexes is store.Indexes<Text, Bureau> {
  fn add_keys(edit self, _id: Text, bureau: Bureau) {
    @name.add_unique(unicode.name_key(bureau.name))
  }
}
