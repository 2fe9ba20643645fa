// Chooses a ring for each level. Most woven rings are dull, so it weaves many and keeps the best.
import random { Rng }
import ./puzzle
import ./ring { Span }
import ./rude { has_rude_word, is_clean }
import ./rules { can_empty, has_short_words }
import ./solver
import ./words { Lexicon }

pub type Level = Int where it >= 1

// What a level's ring is chosen for.
type Twist =
  | gentle  // few words that strand anyone, at any stage
  | decoy   // a tempting word that does
  | twins   // a word that appears twice, and is safe in only one place

table word_count(level: Level) -> Size {
  1      => 2
  2 or 3 => 3
  4 or 5 => 4
  6 or 7 => 5
  else   => 6
}

fn twist_of(level: Level) -> Twist {
  if level == 1 { :gentle } else if level % 3 == 0 { :twins } else { :decoy }
}

const candidates = 300

// The picture is tested for rings up to this size.
pub const most_ants = 30

// The ring at this place in a level's series. Each ring has a generator of its own, so nothing that
// was played before can change it.
pub fn in_series(lexicon: Lexicon, seed: Int, level: Level, place: Size) -> List<u8> {
  claim can_empty(lexicon, result) and not result.is_empty()
  claim if has_short_words(lexicon) { result.size <= most_ants }
  claim is_clean(result)

  var level_rng = random.stream(seed, level), rng = random.stream(level_rng.next(), place)
  deal_clean_ring(lexicon, level, edit rng)
}

// Goes on choosing until the ring has no rude word on it.
fn deal_clean_ring(lexicon: Lexicon, level: Level, edit rng: Rng) -> List<u8> {
  claim can_empty(lexicon, result) and not result.is_empty()
  claim if has_short_words(lexicon) { result.size <= most_ants }
  claim is_clean(result)

  // About one ring in twenty is passed over.
  loop {
    letters = best_candidate(lexicon, level, edit rng)
    if not has_rude_word(letters) { return letters }
  }
}

// The ring that suits the level best, of those that are tried. It may have a rude word on it.
fn best_candidate(lexicon: Lexicon, level: Level, edit rng: Rng) -> List<u8> {
  claim can_empty(lexicon, result) and not result.is_empty()
  claim if has_short_words(lexicon) { result.size <= most_ants }

  twist = twist_of(level)
  var best = propose(lexicon, level, edit rng), best_appeal = appeal(lexicon, best, twist)
  for _ in 1..candidates {
    letters = propose(lexicon, level, edit rng)
    score = appeal(lexicon, letters, twist)
    if score > best_appeal { (best, best_appeal) = (letters, score) }
  }

  puzzle.spin(lexicon, best, edit rng)
}

fn propose(lexicon: Lexicon, level: Level, edit rng: Rng) -> List<u8> {
  if twist_of(level) is :twins {
    puzzle.repeat_a_word(lexicon, puzzle.weave(lexicon, word_count(level) - 1, edit rng), edit rng)
  } else {
    puzzle.weave(lexicon, word_count(level), edit rng)
  }
}

// Higher is better. Having the twist counts most, and then having few safe ways to begin.
fn appeal(lexicon: Lexicon, letters: [u8], twist: Twist) -> (Int, Int) {
  safe = solver.safe_moves(lexicon, letters)
  traps = solver.moves(lexicon, letters).filter(span => not safe.has(span))
  strength = match twist {
    :gentle => -trap_count(lexicon, letters)
    :decoy => traps.map(trap => temptation(lexicon, ring.read(letters, trap))).max() else 0
    :twins => if traps.any(trap => has_twin(letters, trap, safe)) { 1 } else { 0 }
  }

  (strength, -safe.size)
}

// Counts the words that strand someone, on this ring and on those that safe words lead to.
fn trap_count(lexicon: Lexicon, letters: [u8]) -> Int {
  safe = solver.safe_moves(lexicon, letters)
  later = safe.sum(span => trap_count(lexicon, ring.without(letters, span)))
  solver.moves(lexicon, letters).size - safe.size + later
}

// A player sees long, familiar words first.
fn temptation(lexicon: Lexicon, word: [u8]) -> Int {
  min(word.size, 5) + if lexicon.familiar.any(known => known == word) { 1 } else { 0 }
}

fn has_twin(letters: [u8], span: Span, others: [Span]) -> Bool {
  others.any(other => ring.read(letters, other) == ring.read(letters, span))
}
