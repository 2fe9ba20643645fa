// Works out which moves leave a ring that can still be emptied.
import ./ring { Span, uncovered }
import ./rules { can_empty, is_move, is_safe }
import ./words { Lexicon }

// Returns every word on the ring.
pub fn moves(lexicon: Lexicon, letters: [u8]) -> List<Span> {
  claim every span in result { is_move(lexicon, letters, span) }
  claim every span: Span {
    if is_move(lexicon, letters, span) { result.has(span) }
  }

  var found = List<Span>()
  for start in 0..letters.size {
    longest = ring.read(letters, Span { start, size: min(words.longest, letters.size) })
    for size in 0..longest.size + 1 {
      invariant every span: Span {
        if (span.start, span.size) < (start, size) and is_move(lexicon, letters, span) {
          found.has(span)
        }
      }

      if lexicon.accepts(longest[..size]) { found.push(Span { start, size }) }
    }
  }

  found
}

// Returns the words on the ring that strand nobody.
pub fn safe_moves(lexicon: Lexicon, letters: [u8]) -> List<Span> {
  claim every span in result { is_safe(lexicon, letters, span) }
  claim every span: Span {
    if is_safe(lexicon, letters, span) { result.has(span) }
  }

  var safe = List<Span>(), dead_ends = Set<List<u8>>()
  options = moves(lexicon, letters)
  for at, span in options {
    invariant every tried in options[..at] {
      if is_safe(lexicon, letters, tried) { safe.has(tried) }
    }

    if search(lexicon, ring.without(letters, span), edit dead_ends) { safe.push(span) }
  }

  safe
}

// Whether some series of words feeds every ant.
pub fn is_solvable(lexicon: Lexicon, letters: [u8]) -> Bool {
  claim result == can_empty(lexicon, letters)
  claim terminates

  var dead_ends = Set<List<u8>>()
  search(lexicon, letters, edit dead_ends)
}

// Many orders of the same words lead to one ring, so the search remembers those that it gave up on.
fn search(lexicon: Lexicon, letters: [u8], edit dead_ends: Set<List<u8>>) -> Bool {
  proved require every dead_end in dead_ends { not can_empty(lexicon, dead_end) }
  decreases letters.size

  claim result == can_empty(lexicon, letters)
  claim every dead_end in dead_ends { not can_empty(lexicon, dead_end) }

  if letters.is_empty() { return true }
  if dead_ends.has(letters) { return false }

  options = moves(lexicon, letters)
  for at, span in options {
    invariant every tried in options[..at] { not can_empty(lexicon, uncovered(letters, tried)) }

    if search(lexicon, ring.without(letters, span), edit dead_ends) { return true }
  }

  dead_ends.add(letters)
  false
}

// Returns a word to play next, or none if the ring is empty or can't be emptied.
pub fn hint(lexicon: Lexicon, letters: [u8]) -> Span? {
  claim if result is some(span) { is_safe(lexicon, letters, span) }
  claim if result is none { letters.is_empty() or not can_empty(lexicon, letters) }
  claim terminates

  // A way out that needs no rare words is one that the player can carry on along.
  familiar = safe_moves(lexicon.familiar_only(), letters)
  safe_moves(lexicon, letters).max_by(span => (familiar.has(span), span.size))
}
