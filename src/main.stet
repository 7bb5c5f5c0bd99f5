// The driver. Its one argument is the data folder.
import io

fn main() -> u8 {
  [_folder] = Env.args() else {
    io.print_error("usage")
    return 2
  }

  0
}
