// The proof that turning a ring changes nothing about whether it can be emptied.
import ./ring { Span, covered, uncovered }
import ./rules { can_empty, is_safe }
import ./words { Lexicon }

// The same ring, listed from another ant.
pub spec fn turned(letters: [u8], first: Int) -> [u8] {
  if 0 <= first <= letters.size { letters[first..] + letters[..first] } else { letters }
}

pub proof fn can_still_empty(lexicon: Lexicon, letters: [u8], first: Size) {
  require can_empty(lexicon, letters), first <= letters.size <= Size.largest()
  decreases letters.size

  claim can_empty(lexicon, turned(letters, first))

  // A safe word is on the turned ring too, and what it leaves there is only turned.
  prove every span: Span {
    if is_safe(lexicon, letters, span) { can_empty(lexicon, turned(letters, first)) }
  } by {
    span_turns_with_ring(letters, span, first)
    can_still_empty(lexicon, uncovered(letters, span), kept_before(span, first, letters.size))
  }
}

proof fn span_turns_with_ring(letters: [u8], span: Span, first: Size) {
  require span.start < letters.size, 1 <= span.size <= letters.size
  require first <= letters.size <= Size.largest()

  spec after = moved(span, first, letters.size)
  claim covered(turned(letters, first), after) == covered(letters, span)
  claim uncovered(turned(letters, first), after)
    == turned(uncovered(letters, span), kept_before(span, first, letters.size))
}

// Where a span is once the ring has been turned.
spec fn moved(span: Span, first: Int, ring_size: Int) -> Span {
  start = span.start - first + if span.start < first { ring_size } else { 0 }
  Span { ..span, start: Size.of(start) else 0 }
}

// How many of the ants before `first` the span doesn't cover.
spec fn kept_before(span: Span, first: Int, ring_size: Int) -> Int {
  end = span.start + span.size
  if end > ring_size { return max(min(first, span.start) - (end - ring_size), 0) }
  if first <= span.start { first } else { max(first - span.size, span.start) }
}
