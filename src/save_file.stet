// The file that a journey is kept in.
import file_details
import io
import system
import ./journey { Journey }

pub table Refusal | reason: Literal {
  in_use          | "another game is using it"
  damaged         | "it's damaged, or isn't a saved journey"
}

// No other game has the file until this is dropped, or this game ends in any way.
pub type SaveFile {
  path: Path,  // has no link in it, so switching one can't lead the game to another file
  lock: io.Lock,
}

// Each save puts a new file in the old one's place, so the lock has to be on another file beside
// it.
pub fn lock(given: Path) -> SaveFile {
  claim if succeeds { io.lock returned _ }

  path = without_links(given)
  held = io.lock("{path}.lock", wait: 0s) catch io.Error { reason: :busy, .. } {
    fail Refusal.in_use
  }

  SaveFile { path, lock: held }
}

// The file that a path leads to now, which needn't be there yet.
fn without_links(path: Path) -> Path {
  match io.stat(path)?.kind {
    none | some(:file) => {}
    some(:folder) => fail io.error(path, :is_folder)
    else => fail io.error(path, :not_file)
  }

  file = file_details.resolve_link(path).display()
  (folder, some(name)) = file.cut_last('/') else return system.any_path(file)
  real = "{io.real_path(system.any_path("{folder}/"))}/{name}"

  // A relative path stays so if it can, since the working folder may be renamed during a game.
  system.any_path(
    if file.starts_with("/") { real } else { real.trim_prefix("{io.real_path(".")}/") }
  )
}

// Returns none if there's no such file.
pub fn SaveFile.read(self) -> Journey? {
  claim if succeeds and result is none { io.read failed io.Error { reason: :missing, .. } }

  saved = io.read(@path) catch io.Error { reason: :missing, .. } { return none }
  journey.decode(saved) else fail Refusal.damaged
}

// Whatever stops it, the file has either the old journey or the new one. A signal lets it finish.
pub fn SaveFile.write(self, latest: Journey) {
  as_cleanup(() => io.save(@path, journey.encode(latest)))
}
