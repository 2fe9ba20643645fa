// The rules of the puzzle, as the claims in other modules use them.
import ./ring { Span, covered, uncovered }
import ./words { Lexicon }

// The ants in this span spell a word, so they may leave.
pub spec fn is_move(lexicon: Lexicon, letters: [u8], span: Span) -> Bool {
  span.start < letters.size
    and 3 <= span.size <= 8
    and span.size <= letters.size
    and lexicon.accepted.has(covered(letters, span))
}

// Some series of moves feeds every ant.
pub spec fn can_empty(lexicon: Lexicon, letters: [u8]) -> Bool {
  decreases letters.size

  letters.size == 0 or any span: Span {
    is_move(lexicon, letters, span) and can_empty(lexicon, uncovered(letters, span))
  }
}

// After this move, every ant can still be fed.
pub spec fn is_safe(lexicon: Lexicon, letters: [u8], span: Span) -> Bool {
  is_move(lexicon, letters, span) and can_empty(lexicon, uncovered(letters, span))
}

// No word that rings are built from has more than five letters.
pub spec fn has_short_words(lexicon: Lexicon) -> Bool {
  every word in lexicon.familiar { word.size <= 5 }
}
