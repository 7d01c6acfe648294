// The days on which no edition comes out, such as the morning after Holi.
import time { Date }
import server/store

pub type DayName = Text where not it.is_blank(), "Enter a name, such as Holi."

pub type NoPaperDays = store.Table<Date, DayName>
