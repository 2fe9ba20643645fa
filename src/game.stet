// One ring as it's played: who is still hungry, and the moves that can be undone.
import bytes { Bytes }
import ./ring { Span, covered, uncovered }
import ./rules { is_move }
import ./words { Lexicon }

// `seat` is the ant's position in the starting ring.
pub data Ant { seat: Size, letter: u8 }

// A word that has left, and the ring as it was just before.
pub data Meal { word: List<u8>, before: List<Ant> }

pub type Game {
  pub readonly dealt: List<u8>,
  pub readonly ants: List<Ant>,
  pub readonly meals: List<Meal>,
}
  // Whatever is fed or undone, no ant passes another or changes its letter.
  // allow(slow-guard): a saved ring has a few dozen ants at most
  claim keeps_order(@dealt, @ants)
  claim every meal in @meals { keeps_order(@dealt, meal.before) }

  // Every ant is hungry or left in a word, and that was so before each word too.
  claim @ants.size + fed_count(@meals) == @dealt.size
  // allow(slow-guard): a saved ring has a few dozen ants at most
  claim every at, meal in @meals { meal.before.size + fed_count(@meals[..at]) == @dealt.size }

  // Undoing every word gives the ring that was dealt.
  claim @after_undoing(@meals.size) == @dealt

  // A word only ever leaves a ring that has ants.
  claim every meal in @meals { meal.before.size > 0 }

pub Game is Bytes

pub spec fn fed_count(meals: [Meal]) -> Int { meals.sum(meal => meal.word.size) }

spec fn keeps_order(dealt: [u8], ants: [Ant]) -> Bool {
  (every ant in ants { ant.seat < dealt.size and ant.letter == dealt[ant.seat] })
    and every i in 0..ants.size {
      every j in i + 1..ants.size { ants[i].seat < ants[j].seat }
    }
}

pub fn Game.new(dealt: [u8]) -> Game {
  claim result.letters() == dealt and result.dealt == dealt and result.meals.is_empty()

  ants = List.filled_by(dealt.size, seat => Ant { seat, letter: dealt[seat] })
  Game { dealt, ants, meals: [] }
}

pub fn Game.letters(self) -> List<u8> {
  claim result.size == @ants.size
  claim every at, ant in @ants { result[at] == @dealt[ant.seat] }

  @ants.map(ant => ant.letter)
}

pub fn Game.is_won(self) -> Bool {
  claim result == (@ants.size == 0)

  // Nobody wins until as many ants have left in words as were dealt.
  claim result == (fed_count(@meals) == @dealt.size)

  @ants.is_empty()
}

// The ring that undoing this many words would give.
pub spec fn Game.after_undoing(self, count: Int) -> [u8] {
  ants = if 1 <= count <= @meals.size { @meals[@meals.size - count].before } else { @ants }
  ants.map(ant => ant.letter)
}

// Sends the ants in the span away. Returns false if they don't spell a word.
pub fn Game.feed(edit self, lexicon: Lexicon, span: Span) -> Bool {
  claim result == is_move(lexicon, (old self).letters(), span)
  claim if result { @ants == uncovered(old @ants, span) } else { self == old self }
  claim @dealt == old @dealt
  claim if result {
    @meals.last() is some(meal)
      and meal.word == covered((old self).letters(), span)
      and meal.before == old @ants
      and @meals == old @meals + [meal]
  }

  claim if result {
    every at, ant in old @ants { @ants.has(ant) == not span.covers(at, (old @ants).size) }
  }

  if not span.fits(@ants.size) { return false }
  word = ring.read(@letters(), span)
  if not lexicon.accepts(word) { return false }

  @meals.push(Meal { word, before: @ants })
  @ants = ring.without(@ants, span)
  true
}

// Brings the last word back. Returns false if none has left.
pub fn Game.undo(edit self) -> Bool {
  claim result == ((old @meals).size > 0)

  meal = @meals.pop() else return false
  @ants = meal.before
  true
}

// Undo restores the whole game, including its history, so it works for any number of moves.
// Nothing calls this. It's here so that `stet prove` proves its claim.
pub fn undo_reverses_feed(game: Game, lexicon: Lexicon, span: Span) -> Bool {
  claim result

  var played = game
  if played.feed(lexicon, span) { _ = played.undo() }
  played == game
}
