// The file that a journey is kept in.
import file_changes { Snapshot }
import file_details
import io
import system
import ./journey { Journey }

pub table Refusal | reason: Literal {
  in_use          | "another game is using it"
  damaged         | "it's damaged, or isn't a saved journey"
  changed         | "something else has changed it"
}

// The contents that this game may overwrite. A save can fail after it has replaced the file, so the
// latest try counts too.
type KnownContents { last_seen: List<u8>? = none, last_tried: List<u8>? = none }

fn KnownContents.has(self, held: [u8]) -> Bool { @last_seen == held or @last_tried == held }

// The file holds this for certain, so whatever it held before is no longer this game's.
fn KnownContents.confirm(edit self, held: [u8]) { @last_seen = copy held }

// From here on, the file may hold either. What it holds now may be an earlier try that got through,
// which would be forgotten if only the new one were noted.
fn KnownContents.begin_save(edit self, held: List<u8>?, data: [u8]) {
  if held is not none { @last_seen = held }
  @last_tried = copy data
}

// Saves come from the screen's task, which can only change what it shares through a port.
shared port Known = KnownContents { has, confirm, begin_save }

// Reads the journey, or saves a new one if there's no file. Then calls `play` with that journey and
// a function that saves another, which returns false if it couldn't. No other game has the file
// until `play` returns, or this game ends in any way.
pub fn with_journey<T: Owned>(
  given: Path,
  new_journey: fn() -> Journey,
  play: fn(Journey, concurrent fn(Journey) -> Bool) -> T,
) -> T {
  refuse_non_file(given)

  // Links are followed just once, so switching one can't lead the game to another file.
  path = without_links(given)
  _lock = lock(path)
  with Known = KnownContents {} {
    saved = read(path) else create(path, new_journey())
    play(saved, latest => {
      write(path, latest) catch _ { return false }
      true
    })
  }
}

// Each save puts a new file in the old one's place, so the lock is on another file beside it.
fn lock(path: Path) -> io.Lock {
  claim if succeeds { io.lock returned _ }

  io.lock("{path}.lock", wait: 0s) catch io.Error { reason: :busy, .. } { fail Refusal.in_use }
}

// Returns none if there's no such file.
fn read(path: Path) -> Journey? {
  claim if succeeds and result is none { io.read failed io.Error { reason: :missing, .. } }

  saved = io.read(path) catch io.Error { reason: :missing, .. } { return none }
  found = journey.decode(saved) else fail Refusal.damaged
  Known.confirm(saved)
  found
}

fn create(path: Path, take first: Journey) -> Journey {
  write(path, first)
  first
}

// Fails if the file holds anything but what this game last read or saved. Whatever stops it, the
// file has either the old journey or the new one. A signal lets it finish.
fn write(path: Path, latest: Journey) {
  claim never uses files except [files.read, Snapshot.replace_if_unchanged]
  claim before Snapshot.replace_if_unchanged(replaced, _, _, _) {
    last file_changes.snapshot(_, _) returned current
      and current.bytes == replaced.bytes
      and (if replaced.bytes is some(held) { last Known.has(held) returned true })
  }

  as_cleanup(() => replace_if_known(path, journey.encode(latest)))
}

fn replace_if_known(path: Path, data: [u8]) {
  // The file may have been swapped for anything, or a folder above it for a link.
  refuse_non_file(path)
  if without_links(path).display() != path.display() { fail Refusal.changed }
  found = file_changes.snapshot(path)
  if found.bytes is some(held) and not Known.has(held) { fail Refusal.changed }

  Known.begin_save(found.bytes, data)
  found.replace_if_unchanged(path, data, mode: 0o666)  // less the umask, if it's new
  Known.confirm(data)
}

// A journey can't be kept in a folder, a pipe or a device.
fn refuse_non_file(path: Path) {
  match io.stat(path)?.kind {
    none | some(:file) => {}
    some(:folder) => fail io.error(path, :is_folder)
    else => fail io.error(path, :not_file)
  }
}

// The file that a path leads to now, which needn't be there yet.
fn without_links(path: Path) -> Path {
  file = file_details.resolve_link(path)
  if file.display().ends_with("/") { return file }  // It names a folder, so using it will fail.
  (some(folder), some(name)) = (file.parent(), file.name()) else return file
  absolute = "{io.real_path(folder)}/{name}"

  // A relative path stays so if it can, since the working folder may be renamed during a game.
  is_relative = not file.display().starts_with("/")
  system.any_path(if is_relative { relative_if_below(".", absolute) } else { absolute })
}

fn relative_if_below(folder: Path, absolute: Str) -> Text {
  folder.relative_path_of(absolute) catch e {
    if e is :unknown(reason) { fail io.error(folder, reason) }
    absolute
  }
}
