// The file that a journey is kept in.
import file_changes { Snapshot }
import file_details
import io
import system
import ./journey { Journey }

pub table Refusal | reason: Literal {
  in_use          | "another game is using it"
  damaged         | "it's damaged, or isn't a saved journey"
  changed         | "something else has changed it"
}

// No other game has the file until this is dropped, or this game ends in any way.
pub type SaveFile {
  path: Path,  // has no link in it, so switching one can't lead the game to another file
  lock: io.Lock,
}

// The contents that this game may overwrite. A save can fail after it has replaced the file, so the
// latest try counts too.
pub type Memory { last_seen: List<u8>? = none, last_tried: List<u8>? = none }

pub fn Memory.new() -> Memory { Memory {} }

fn Memory.has(self, held: [u8]) -> Bool { @last_seen == held or @last_tried == held }

fn Memory.note_seen(edit self, held: [u8]) { @last_seen = copy held }

fn Memory.note_tried(edit self, data: [u8]) { @last_tried = copy data }

// Saves come from the screen's task, which can't edit a SaveFile.
pub shared port Own = Memory { has, note_seen, note_tried }

// Each save puts a new file in the old one's place, so the lock is on another file beside it.
pub fn lock(given: Path) -> SaveFile {
  claim if succeeds { io.lock returned _ }

  path = without_links(given)
  held = io.lock("{path}.lock", wait: 0s) catch io.Error { reason: :busy, .. } {
    fail Refusal.in_use
  }

  SaveFile { path, lock: held }
}

// The file that a path leads to now, which needn't be there yet.
fn without_links(path: Path) -> Path {
  match io.stat(path)?.kind {
    none | some(:file) => {}
    some(:folder) => fail io.error(path, :is_folder)
    else => fail io.error(path, :not_file)
  }

  file = file_details.resolve_link(path).display()
  (folder, some(name)) = file.cut_last('/') else return system.any_path(file)
  real = "{io.real_path(system.any_path("{folder}/"))}/{name}"

  // A relative path stays so if it can, since the working folder may be renamed during a game.
  if file.starts_with("/") { return system.any_path(real) }
  system.any_path(real.trim_prefix("{io.real_path(".")}/"))
}

// Returns none if there's no such file.
pub fn SaveFile.read(self) -> Journey? {
  claim if succeeds and result is none { io.read failed io.Error { reason: :missing, .. } }

  saved = io.read(@path) catch io.Error { reason: :missing, .. } { return none }
  found = journey.decode(saved) else fail Refusal.damaged
  Own.note_seen(saved)
  found
}

// Fails if the file holds anything but what this game last read or saved. Whatever stops it, the
// file has either the old journey or the new one. A signal lets it finish.
pub fn SaveFile.write(self, latest: Journey) {
  claim never uses files except [files.read, Snapshot.replace_if_unchanged]
  claim before Snapshot.replace_if_unchanged(replaced, _, _, _) {
    last file_changes.snapshot(_, _) returned current
      and current.bytes == replaced.bytes
      and (if replaced.bytes is some(held) { last Own.has(held) returned true })
  }

  as_cleanup(() => replace_own(@path, journey.encode(latest)))
}

fn replace_own(path: Path, data: [u8]) {
  // The file or a folder above it may have been swapped for a link.
  if without_links(path).display() != path.display() { fail Refusal.changed }
  found = file_changes.snapshot(path)
  if found.bytes is some(held) {
    if not Own.has(held) { fail Refusal.changed }
    Own.note_seen(held)
  }

  Own.note_tried(data)
  found.replace_if_unchanged(path, data, mode: 0o666)  // less the umask, if it's new
  Own.note_seen(data)
}
