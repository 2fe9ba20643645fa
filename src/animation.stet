// Times the ants' walk from one ring to the next, and their parade after a win. Keys never wait for
// either.
import extra/tui { Frame }
import ./game { Ant, Game }
import ./scene { Look, Walk }

pub const walk_time = 600ms
pub const frame_time = 40ms

// The ring that the ants are walking from, and when they set out.
pub data Animation { from: List<Ant> = [], start: Duration = 0s }

// Starts a walk if the game has changed. The ants of a new ring all walk in from outside.
pub fn Animation.follow(edit self, before: Game, after: Game, now: Duration) {
  if after == before { return }
  @from = if after.dealt == before.dealt { before.ants } else { [] }
  @start = now
}

pub fn Animation.is_moving(self, game: Game, now: Duration) -> Bool {
  now - @start < walk_time or game.is_won()
}

// `look_of` takes an ant's position in `game.ants`.
pub fn Animation.draw(
  self,
  edit frame: Frame,
  game: Game,
  now: Duration,
  look_of: fn(Size) -> Look,
) {
  walked = now - @start
  if game.is_won() and walked >= walk_time {
    return scene.draw_parade(edit frame, game.dealt, (walked - walk_time).float_seconds())
  }

  progress = min(walked.float_seconds() / walk_time.float_seconds(), 1.0)
  walk = Walk { from: @from, to: game.ants, seat_count: game.dealt.size, progress }
  scene.draw(edit frame, walk, look_of)
}
