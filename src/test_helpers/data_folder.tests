// The data folder that most of the library's tests use, which is `d` on the caller's fake disk.
import io
import ../cue { Page }
import ../store { Store }

pub fn open_store() -> Store { store.open("d").0 }

pub data Folder { pages: List<u8>, stage: List<u8> }

pub fn read_folder() -> Folder {
  Folder { pages: io.read("d/pages"), stage: io.read("d/stage") }
}

// Writes behind the store's back, from the start of the page's slot.
pub fn put_in_slot(page: Page, bytes: [u8]) {
  io.open_to_write("d/pages").write_at(43 * page, bytes)
}
