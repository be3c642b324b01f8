// The reef's cleaner wrasses. Each one can keep a station, and its reputation follows it if that
// station is moved or closed.
import ./temptation { Percent }

pub const count = 6

// `greed` is its chance of biting when nothing holds it back.
pub table Cleaner | title: Str | character: Str   | greed: Percent {
  nip             | "Nip"      | "Shameless"      | 55
  pearl           | "Pearl"    | "Gentle"         | 16
  ziggy           | "Ziggy"    | "Sly"            | 44
  moss            | "Moss"     | "Steady"         | 24
  juno            | "Juno"     | "Easily tempted" | 34
  fang            | "Fang"     | "Ravenous"       | 70
}

pub type Index = Int where 0 <= it < count

pub fn Cleaner.index(self) -> Index { Int(self) }
