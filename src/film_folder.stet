// The folder that a film is saved in, and the names of its frames.
import error
import io

// A folder that this run has to itself. Frames are changed only through `opened`, which stays with
// the folder if it's renamed, since `path` may then lead to another run's.
pub type FilmFolder { opened: io.Folder, path: Path, frames: Int }

// Waits for any other run that's using the folder, and removes the film that's there. Then `fill`
// saves the new one, which has this many frames.
pub fn replace_film(path: Path, frames: Int, fill: fn(FilmFolder) fails io.Error) {
  folder = FilmFolder { opened: io.Folder.open_or_create(path), path, frames }
  {
    // Dropping the lock would release it. Its name keeps it until the last frame is saved.
    _lock = folder.opened.lock()
    folder.remove_earlier_film()
    fill(folder)
  } catch io.Error(e) {
    if folder.is_in_place() { fail e }
    fail error.other(
      "{folder.opened.name} was moved or removed during the run, so the film wasn't saved: {e}"
    )
  }
}

pub fn FilmFolder.save(self, frame: Int, ppm: [u8]) {
  @opened.save(frame_name(frame, @frames), ppm, durable: false)
}

// A save into a removed folder only says that there's no such file, which is baffling if another
// folder has the name by then. So to explain a failure, this asks whether the path still leads to
// the very folder that was opened, and not just to some folder.
fn FilmFolder.is_in_place(self) -> Bool {
  named = io.stat(@path) else return false
  @opened.stat()?.is_same_file(named) == true
}

// A frame that's left from another film would pass for one of this film's, if that one was longer,
// or if this one is cut short.
fn FilmFolder.remove_earlier_film(self) {
  names = @opened.list_names().filter(name => frame_number(name) is not none)
  if names.first_where(name => is_stray_frame(name, @frames)) is some(stray) {
    fail error.other("{stray} is left from another film. Remove it, or choose another --out.")
  }

  // A removal wouldn't stop at a read-only frame, as a save does.
  for name in names { @check_writable(name) }

  // The last goes first, so that half a film never looks finished.
  for name in reverse names { @opened.remove(name, durable: false) }
}

// An open folder follows no links, so a frame that's a link is tried by its path.
fn FilmFolder.check_writable(self, name: Str) {
  _ = @opened.open_to_write(name, create: false) catch io.Error { reason: :link, .. } {
    io.open_to_write("{@path}/{name}", create: false)
  }
}

// The names have as many digits as the last one needs, so that they sort in order.
fn frame_name(frame: Int, frames: Int) -> Text {
  digits = max("{frames - 1}".size, 4)
  "frame-{frame.zero_pad(digits)}.ppm"
}

// Returns none unless a file's name looks like a frame's.
fn frame_number(name: Str) -> Int? {
  name.strip_prefix("frame-")?.strip_suffix(".ppm")?.parse_digits(10)
}

// Says whether a file looks like a frame, but isn't one that a film of this length would replace.
fn is_stray_frame(name: Str, frames: Int) -> Bool {
  frame = frame_number(name) else return false
  frame >= frames or name != frame_name(frame, frames)
}
