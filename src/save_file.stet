// The file that a journey is kept in.
import io
import system
import ./journey { Journey }

pub table Refusal | reason: Literal {
  in_use          | "another game is using it"
  damaged         | "it's damaged, or isn't a saved journey"
}

// Keeps other games out until the lock is dropped, or this game ends in any way. Each save puts a
// new file in the old one's place, so the lock has to be on another file beside it.
pub fn lock(path: Path) -> io.Lock {
  // Two games mustn't get different locks by reaching one file through a link.
  real: Path = match io.stat(path)?.kind {
    none => path
    some(:file) => system.any_path(io.real_path(path))
    some(:folder) => fail io.error(path, :is_folder)
    else => fail io.error(path, :not_file)
  }

  io.lock("{real}.lock", wait: 0s) catch io.Error { reason: :busy, .. } { fail Refusal.in_use }
}

// Returns none if there's no such file.
pub fn read(path: Path) -> Journey? {
  claim if succeeds and result is none { io.read failed io.Error { reason: :missing, .. } }

  saved = io.read(path) catch io.Error { reason: :missing, .. } { return none }
  journey.decode(saved) else fail Refusal.damaged
}

// Whatever stops it, the file has either the old journey or the new one. A signal lets it finish.
pub fn write(path: Path, latest: Journey) {
  as_cleanup(() => io.save(path, journey.encode(latest)))
}
