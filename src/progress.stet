// What lasts from one ring to the next: which levels are open, their best stars, and how far each
// has got in its series of rings.
import bytes { Bytes }
import ./levels { Level }

pub type Stars = Int where 0 <= it <= 3

// The stars that winning a ring would earn.
pub type Worth = Int where 1 <= it <= 3

pub data Standing { best: Stars = 0, rings_dealt: Size = 0 }

// There's a standing for each open level, from level 1 up.
pub type Progress { pub readonly seed: Int, pub readonly standings: List<Standing> }
  claim every method { keeps_gains(old self, self) }

pub Progress is Bytes

// No level closes, no best falls and no series goes back.
pub spec fn keeps_gains(before: Progress, after: Progress) -> Bool {
  after.seed == before.seed
    and after.standings.size >= before.standings.size
    and every at, was in before.standings {
      after.standings[at].best >= was.best and after.standings[at].rings_dealt >= was.rings_dealt
    }
}

pub fn Progress.new(seed: Int, highest_open: Level) -> Progress {
  claim result.standings.size == highest_open
  claim every fresh in result.standings { fresh.best == 0 and fresh.rings_dealt == 0 }

  Progress { seed, standings: List.filled(highest_open, Standing {}) }
}

pub fn Progress.highest_open(self) -> Size { @standings.size }

// A level that isn't open yet has no stars, and has had no ring.
pub fn Progress.standing(self, level: Level) -> Standing {
  if level <= @standings.size { @standings[level - 1] } else { Standing {} }
}

pub fn Progress.total_stars(self) -> Int { @standings.sum(standing => standing.best) }

// Just this level has had one more ring, and no stars have changed.
pub spec fn is_one_ring_on(before: Progress, after: Progress, level: Int) -> Bool {
  after.standings.size == before.standings.size and every at, was in before.standings {
    after.standings[at].best == was.best
      and after.standings[at].rings_dealt == was.rings_dealt + if at + 1 == level { 1 } else { 0 }
  }
}

// Just this level's best has risen, if it was beaten, and just the next level has opened.
pub spec fn is_one_win_on(before: Progress, after: Progress, level: Int, earned: Int) -> Bool {
  after.standings.size == max(before.standings.size, level + 1)
    and every at, now in after.standings {
      was = before.standings.get(at) else Standing {}
      now.rings_dealt == was.rings_dealt
        and now.best == if at + 1 == level { max(was.best, earned) } else { was.best }
    }
}

// Counts one more ring of the level's series as dealt, and returns its place in that series.
pub fn Progress.advance(edit self, level: Level) -> Size {
  require level <= @highest_open()

  place = @standings[level - 1].rings_dealt
  @standings[level - 1].rings_dealt += 1
  place
}

pub fn Progress.record_win(edit self, level: Level, earned: Stars) {
  require level <= @highest_open()

  @standings[level - 1].best = max(@standings[level - 1].best, earned)
  if level == @highest_open() { @standings.push(Standing {}) }
}
