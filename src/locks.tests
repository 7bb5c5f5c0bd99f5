// At most one store at a time can read or change a folder's cues.
import file_details
import io
import system { FakeDisk }
import tasks
import ./store { Busy }
import ./test_helpers/data_folder { open_store }
import ./test_helpers/samples { light, light_record }

with Fs, Disk, FileInfo, FileControl = FakeDisk.new()

test "a folder can't be opened twice, until the first store's change stops partway" {
  var first = open_store()
  expect store.open("d") fails Busy { .. }

  first.write([light(1, 10), light(2, 10)])
  first.cut([light(1, 20), light(2, 20)], 142)
  var second = open_store()
  second.write([light(9)])
  for page in 1..=2 { expect second.get(page) == :valid(light_record(page, 2, 20)) }
}

// The ways to reach the files in the folder above/d.
type Route = same_path | other_spelling | linked_folder | linked_from_above | hard_linked

fn make_route(route: Route) -> Path {
  match route {
    :same_path => "above/d"
    :other_spelling => "/here/above/../above/d/"
    :linked_folder => {
      file_details.make_symlink("above/d", "link")
      "link"
    }
    :linked_from_above => {
      file_details.make_symlink("d/pages", "above/pages")
      file_details.make_symlink("d/stage", "above/stage")
      "above"
    }
    :hard_linked => {
      name = each("pages", "stage")
      _ = store.open("beside")
      io.remove("beside/{name}")
      file_details.make_hard_link("above/d/{name}", "beside/{name}")
      "beside"
    }
  }
}

test "by any route, a second open is refused and changes nothing, until the store is let go" {
  Disk.has_flock = each(true, false)
  var first = store.open("above/d").0
  first.write([light(1)])
  first.flip(1)  // A recovery would mend this.
  path = make_route(each(Route.all))

  found = copy Fs.files
  for _ in 0..2 { expect store.open(path) fails Busy { .. } }
  expect Fs.files == found and first.get(1) == :damaged

  _ = take first
  expect store.open(path) succeeds
}

test "a second open doesn't replace files that were removed from under the store" {
  _first = open_store()
  for name in ["pages", "stage"] { io.remove("d/{name}") }
  expect store.open("d") fails Busy { .. }
  expect io.list_names("d").is_empty()
}

test "tasks that open one folder at the same time never use a version twice" {
  counts = simulate(only: [], () => {
    tasks.map([10, 20, 30], level => {
      var written = 0
      for _ in 0..3 {
        var cues = open_store() catch Busy(_) { continue }
        cues.write([light(1, level), light(2, level)])
        written += 1
      }

      written
    })
  })

  cues = open_store()
  :valid(record) = cues.get(1) else panic("no task wrote its scene")
  expect record.version == counts.sum()
  expect cues.get(2) == :valid(light_record(2, record.version, record.entry.value))
}

test "a file that can't be locked is a disk failure, and isn't used" {
  Disk.lock.answer_next(:failed(:unsupported))
  expect store.open("d") fails io.Error { .. }
}
