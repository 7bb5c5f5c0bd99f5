// What a cue is, and the limits on its fields.

pub const max_page = 9999
pub type Page = Int where 0 <= it <= max_page

pub const max_version = 999_999_999
pub type Version = Int where 1 <= it <= max_version

pub const max_batch_size = 64

// A light's value is a level, and a motor's is a position in millimetres.
pub table Kind | letter: u8 | max_value: Int {
  light        | 'L'        | 255
  motor        | 'M'        | 65_535
}

pub fn Kind.from_letter(word: [u8]) -> Kind? {
  [letter] = word else return none
  Kind.all.first_where(kind => kind.letter == letter)
}

// A cue as a caller gives it, so its numbers may be out of range. `fade` is in milliseconds.
pub data Entry { page: Int, kind: Kind, target: Int, value: Int, fade: Int }

pub fn Entry.is_in_range(self) -> Bool {
  Page.of(@page) is not none
    and 1 <= @target <= 512
    and 0 <= @value <= @kind.max_value
    and 0 <= @fade <= 999_999
}

pub Entry is Shown {
  fn text(self) -> Text { "{@page}:{Char(@kind.letter)}:{@target}:{@value}:{@fade}" }
}

// A cue as it's stored.
pub data Record { entry: Entry, version: Version } where entry.is_in_range()

pub fn Record.page(self) -> Page { @entry.page }

// What's stored in place of a cue that has been erased. It keeps that cue's version, so that the
// page's versions go on rising, and recovery can tell that a staged copy of the cue is out of date.
pub data Erasure { page: Page, version: Version }

// What a reader is shown of one page.
pub type Slot = empty | damaged | valid(Record)

// What the file `pages` holds for one page.
pub type RawSlot = empty | damaged | valid(Record) | erased(Erasure)

pub fn RawSlot.shown(self) -> Slot {
  match self {
    :empty | :erased(_) => :empty
    :damaged => :damaged
    :valid(record) => :valid(record)
  }
}

// The records of one write. As the pages strictly rise, none is repeated.
pub type Batch = List<Record> where is_batch(it)

pub fn is_batch(records: [Record]) -> Bool {
  // The claims about a stage share `Batch` with the code, so this ties it to SPEC.md's numbers.
  claim if result { 1 <= records.size <= 64 }
  claim if result {
    every at in 1..records.size { records[at - 1].entry.page < records[at].entry.page }
  }

  1 <= records.size <= max_batch_size
    and every at in 1..records.size { records[at - 1].page() < records[at].page() }
}
