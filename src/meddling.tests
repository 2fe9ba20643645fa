// Generated games, which overlap while their links, journeys and lock files are changed.
import server/scenarios { HostProcess, read_file_bytes, remove_file, write_file }
import ./fixtures { is_same_ring, ring_on, some_journey }
import ./keyboard { new_ring }
import ./machine {
  bobs_journey, is_refused_as_in_use, link, on_machine, press, saved_in, start_game, stop,
}

type Player = ann | bob

fn Player.file(self) -> Text { "{@name}/journey" }

// The ways to name a journey. All the links lead to one player's at a time.
type Route = direct(Player) | linked_file | linked_folder | link_to_link

// What can be done to a player's files from outside the game.
type Meddling = nothing | remove | remove_lock | restore_backup | copy_another

// Something happens to the files, another game starts, and each running game makes a move.
data Episode {
  linked: Player,
  meddling: Meddling,
  victim: Player,
  route: Route,
  oldest_quits: Bool,
}

// A running game, the player whose journey it started on, and what it last read or saved there.
data Sitting { game: HostProcess, player: Player, last_seen: List<u8>?, has_lock: Bool = true }

fn meddle(edit running: List<Sitting>, how: Meddling, victim: Player) {
  match how {
    :nothing => {}
    :remove => remove_file(victim.file())
    :remove_lock => {
      remove_file("{victim.file()}.lock")
      for edit sitting in running {
        if sitting.player == victim { sitting.has_lock = false }
      }
    }
    :restore_backup => write_file(victim.file(), some_journey())
    :copy_another => write_file(victim.file(), bobs_journey())
  }
}

fn start_episode(edit running: List<Sitting>, episode: Episode) {
  if episode.oldest_quits and not running.is_empty() { stop(running.remove(0).game, :quit) }
  link(episode.linked.file(), "mine")
  link(episode.linked.name, "me")
  meddle(edit running, episode.meddling, episode.victim)

  (name, player): (Text, Player) = match episode.route {
    :direct(named) => (named.file(), named)
    :linked_file => ("mine", episode.linked)
    :linked_folder => ("me/journey", episode.linked)
    :link_to_link => ("far", episode.linked)
  }

  game = start_game(name)
  expect is_refused_as_in_use(game)
    == running.any(other => other.player == player and other.has_lock)
  if game.exit_code() is none {
    running.push(Sitting { game, player, last_seen: read_file_bytes(player.file()) })
  }
}

// The move is saved unless that would overwrite what this game hasn't seen, and then it says so.
fn make_move(edit sitting: Sitting) {
  file = sitting.player.file()
  is_kept = read_file_bytes(file) is none or read_file_bytes(file) == sitting.last_seen
  untouched = Player.all.filter(player => player != sitting.player or not is_kept)
  before = untouched.map(player => read_file_bytes(player.file()))
  screen = press(sitting.game, new_ring)
  expect untouched.map(player => read_file_bytes(player.file())) == before
  expect screen.contains("Not saved") == not is_kept
  if is_kept {
    expect is_same_ring(saved_in(file).game.dealt, ring_on(screen))
    sitting.last_seen = read_file_bytes(file)
  }
}

test "a game overwrites only what it last read or saved" (episodes: [Episode; 4]) with scenarios {
  set_time_limit(120s)
  files: List<(Str, [u8])> = [("ann/journey", some_journey()), ("bob/journey", some_journey())]
  on_machine(files, () => {
    link("me/../mine", "far")
    var running = List<Sitting>()
    for episode in episodes {
      start_episode(edit running, episode)
      for edit sitting in running { make_move(edit sitting) }
    }

    for sitting in running { stop(sitting.game, :quit) }
  })
}
