// Reading and removing neighbors in a ring. A ring is a list in clockwise order, whose last item
// stands beside its first.

// A run of neighbors, clockwise from `start`. It may go past the end of the list and on from the
// beginning.
pub data Span { start: Size, size: Size }

// A span covers at least one item, and none twice.
pub fn Span.fits(self, ring_size: Size) -> Bool { @start < ring_size and 1 <= @size <= ring_size }

pub fn Span.covers(self, at: Size, ring_size: Size) -> Bool {
  claim if @fits(ring_size) and at < ring_size {
    result == (@start <= at < @start + @size or at + ring_size < @start + @size)
  }

  (at - @start).floor_mod(ring_size) < @size
}

// The items that a span covers, in clockwise order.
pub spec fn covered<T: Exact>(ring: [T], span: Span) -> [T] {
  end = span.start + span.size
  if span.start >= ring.size or span.size > ring.size { return [] }
  if end <= ring.size {
    ring[span.start..end]
  } else {
    ring[span.start..] + ring[..end - ring.size]
  }
}

// The items that a span doesn't cover, in the order that they had.
pub spec fn uncovered<T: Exact>(ring: [T], span: Span) -> [T] {
  end = span.start + span.size
  if span.start >= ring.size or span.size > ring.size { return ring }
  if end <= ring.size {
    ring[..span.start] + ring[end..]
  } else {
    ring[end - ring.size..span.start]
  }
}

pub fn read(letters: [u8], span: Span) -> List<u8> {
  require span.fits(letters.size)

  claim result == covered(letters, span)
  claim result.size == span.size
  claim every i in 0..span.size { result[i] == letters[(span.start + i) % letters.size] }

  before_end = min(span.size, letters.size - span.start)
  letters[span.start..span.start + before_end] + letters[..span.size - before_end]
}

// Closes the gap that the span leaves.
pub fn without<T: Copy + Equal>(ring: [T], span: Span) -> List<T> {
  require span.fits(ring.size)

  claim result == uncovered(ring, span)
  claim result.size == ring.size - span.size

  before_end = min(span.size, ring.size - span.start)
  ring[span.size - before_end..span.start] + ring[span.start + before_end..]
}

pub spec fn spells(letters: [u8], span: Span, word: [u8]) -> Bool {
  span.start < letters.size and 1 <= span.size <= letters.size and covered(letters, span) == word
}

// Returns every place where the word reads clockwise.
pub fn find(letters: [u8], word: [u8]) -> List<Span> {
  claim every span in result { spells(letters, span, word) }
  claim every span: Span {
    if spells(letters, span, word) { result.has(span) }
  }

  claim every i in 0..result.size {
    every j in i + 1..result.size { result[i].start < result[j].start }
  }

  var found = List<Span>()
  for start in 0..letters.size {
    invariant every earlier: Span {
      if earlier.start < start and spells(letters, earlier, word) { found.has(earlier) }
    }

    span = Span { start, size: word.size }
    if span.fits(letters.size) and read(letters, span) == word { found.push(span) }
  }

  found
}
