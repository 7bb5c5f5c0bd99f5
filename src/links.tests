// However `pages` and `stage` are linked, `open` refuses the folder or the store keeps its cues.
import file_details
import io
import system { FakeDisk }
import ./store
import ./test_helpers/samples { light, light_record }

with Fs, Disk, FileInfo, FileControl = FakeDisk.new()

// The names in the folder d.
type Name = pages | stage | beside | below

table Name.path(self) -> Path {
  :pages  => "d/pages"
  :stage  => "d/stage"
  :beside => "d/other"
  :below  => "d/sub/other"
}

// What a symbolic link in d holds, to lead to this name.
table Name.link_text(self) -> Path {
  :pages  => "pages"
  :stage  => "stage"
  :beside => "other"
  :below  => "sub/other"
}

type Link = symbolic | hard

// Makes `name` a link to `target`, or an empty file if it's its own target.
fn make(name: Name, target: Name, link: Link) {
  if not io.exists(target.path()) { io.save(target.path(), "") }
  if name == target { return }

  io.remove(name.path())
  match link {
    :symbolic => file_details.make_symlink(target.link_text(), name.path())
    :hard => file_details.make_hard_link(target.path(), name.path())
  }

  io.sync_parent(name.path())
}

fn are_two_files() -> Bool {
  io.stat("d/pages") is not none
    and io.stat("d/stage") is not none
    and not io.is_same_file("d/pages", "d/stage")
}

test "a folder with links is refused, or keeps every write through a power cut" {
  io.make_folders("d/sub")
  make(:pages, each(Name.all), each(Link.all))
  make(:stage, each(Name.all), each(Link.all))
  for name in Name.all {
    if each(false, true) { io.remove(name.path()) }
  }

  has_two_files = are_two_files() catch io.Error { reason: :invalid, .. } { false }  // a loop

  var cues = store.open("d").0 catch io.Error(_) {
    expect not has_two_files
    return
  }

  // The second write takes the first one's place in the stage.
  for page in 1..=2 { cues.write([light(page)]) }
  Disk.restart(each(0..4))
  (reopened, _) = store.open("d")
  for page in 1..=2 { expect reopened.get(page) == :valid(light_record(page)) }
}

test "a link whose file is missing is refused, and the file isn't made" {
  io.make_folders("d/sub")
  file_details.make_symlink("sub/other", "d/pages")
  expect store.open("d") fails io.Error { reason: :missing, .. }
  expect not io.exists("d/sub/other")
}
