// At most one store at a time can read or change a folder's cues.
import system { FakeDisk }
import ./samples { light, light_record }
import ./store { Store }

with Fs, Disk, FileInfo, FileControl = FakeDisk.new()

fn open_store() -> Store { store.open("d").0 }

test "a folder can't be opened twice, until the first store's change stops partway" {
  var first = open_store()
  expect store.open("d") fails _

  first.write([light(1, 10), light(2, 10)])
  first.cut([light(1, 20), light(2, 20)], 142)
  var second = open_store()
  second.write([light(9)])
  for page in 1..=2 { expect second.get(page) == :valid(light_record(page, 2, 20)) }
}
