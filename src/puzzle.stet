// Builds rings by tucking words inside one another, which is the game played backward.
import random { Rng }
import ./ring { Span, covered, uncovered }
import ./rules { can_empty, has_short_words, is_move }
import ./solver
import ./turning
import ./words { Lexicon, Word }

// Returns a larger ring in which the word reads clockwise from `start`.
fn tuck(letters: [u8], word: Word, start: Size) -> List<u8> {
  require start < letters.size + word.size

  claim result.size == letters.size + word.size
  claim covered(result, Span { start, size: word.size }) == word
  claim uncovered(result, Span { start, size: word.size }) == letters

  if start <= letters.size { return letters[..start] + word + letters[start..] }
  before_end = letters.size + word.size - start
  word[before_end..] + letters + word[..before_end]
}

pub fn weave(lexicon: Lexicon, word_count: Size, edit rng: Rng) -> List<u8> {
  claim can_empty(lexicon, result)
  claim result.size >= 3 * word_count
  claim if has_short_words(lexicon) { result.size <= 5 * word_count }

  var letters = List<u8>(), latest: Span? = none
  for done in 0..word_count {
    // The ring can be emptied at every stage, and not just the last.
    invariant can_empty(lexicon, letters) and letters.size >= 3 * done
    invariant if has_short_words(lexicon) { letters.size <= 5 * done }

    word = lexicon.familiar[rng.below(lexicon.familiar.size)]
    span = Span { start: choose_start(letters.size, word, latest, edit rng), size: word.size }
    letters = tuck(letters, word, span.start)

    // Feeding this word undoes the tuck, so the larger ring can be emptied too.
    prove is_move(lexicon, letters, span)
    latest = span
  }

  letters
}

// Tucks in a second copy of a familiar word that's already on the ring, if there is one.
pub fn repeat_a_word(lexicon: Lexicon, letters: [u8], edit rng: Rng) -> List<u8> {
  claim if can_empty(lexicon, letters) { can_empty(lexicon, result) }
  claim result.size >= letters.size
  claim if has_short_words(lexicon) { result.size <= letters.size + 5 }

  on_ring = solver.moves(lexicon, letters).map(span => ring.read(letters, span))
  word = rng.choice(lexicon.familiar.filter(known => on_ring.has(known))) else return letters
  tuck(letters, word, rng.below(letters.size + word.size))
}

// Turns the ring at random. Tucked words seldom cross the end of the list, so a word's place in the
// list would otherwise be a clue to whether it's safe.
pub fn spin(lexicon: Lexicon, letters: [u8], edit rng: Rng) -> List<u8> {
  require not letters.is_empty()

  claim if can_empty(lexicon, letters) { can_empty(lexicon, result) }
  claim result.size == letters.size

  first = rng.below(letters.size)
  proof if can_empty(lexicon, letters) { turning.can_still_empty(lexicon, letters, first) }
  letters[first..] + letters[..first]
}

// Most words split the one before them, so that removing one word reveals the next.
fn choose_start(ring_size: Size, word: Word, latest: Span?, edit rng: Rng) -> Size {
  claim result < ring_size + word.size

  if latest is some(host) and rng.below(4) > 0 {
    (host.start + rng.between(1, host.size - 1)) % ring_size
  } else {
    rng.below(ring_size + word.size)
  }
}
