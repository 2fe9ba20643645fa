import ./fixtures { left_by_hints }
import ./words

fn dealt(lexicon: Lexicon, level: Level, seed: Int) -> List<u8> {
  var rng = random.new(seed)
  deal_clean_ring(lexicon, level, edit rng)
}

fn traps(lexicon: Lexicon, letters: [u8]) -> List<Span> {
  safe = solver.safe_moves(lexicon, letters)
  solver.moves(lexicon, letters).filter(span => not safe.has(span))
}

test "the hints empty every level's ring" {
  set_time_limit(120s)
  lexicon = words.built_in()
  letters = dealt(lexicon, each(1, 2, 3, 4, 5, 6, 7, 8, 9, Int.max_value()), each(0..3))
  expect 6 <= letters.size <= 30
  expect left_by_hints(lexicon, letters).is_empty()
}

test "rings grow from two words to six" {
  only_cat = Lexicon.new("cat", "")
  (level, count) = each((1, 2), (2, 3), (3, 3), (4, 4), (5, 4), (6, 5), (7, 5), (8, 6), (9, 6))
  expect dealt(only_cat, level, 0).size == 3 * count
}

fn always_wins(lexicon: Lexicon, letters: [u8]) -> Bool {
  options = solver.moves(lexicon, letters)
  if options.is_empty() { return letters.is_empty() }
  options.all(span => always_wins(lexicon, ring.without(letters, span)))
}

test "on the first level, any series of words feeds every ant" {
  lexicon = words.built_in()
  for seed in 0..200 { expect always_wins(lexicon, dealt(lexicon, 1, seed)) }
}

test "later levels have a long word that strands ants" {
  set_time_limit(120s)
  lexicon = words.built_in()
  expect traps(lexicon, dealt(lexicon, each(2, 5, 8), each(0..3))).any(span => span.size >= 4)
}

test "every third level has a word twice, and it matters which one leaves" {
  set_time_limit(120s)
  lexicon = words.built_in()
  letters = dealt(lexicon, each(3, 6, 9), each(0..3))
  safe = solver.safe_moves(lexicon, letters).map(span => ring.read(letters, span))
  expect traps(lexicon, letters).any(span => safe.has(ring.read(letters, span)))
}

test "a ring that takes the place of a rude one has its level's twist" {
  set_time_limit(120s)
  lexicon = words.built_in()
  for (level, seed) in [(2, 1331), (4, 443), (7, 42)] {
    expect traps(lexicon, in_series(lexicon, seed, level, 0)).any(span => span.size >= 4)
  }

  letters = in_series(lexicon, 949, 9, 0)
  safe = solver.safe_moves(lexicon, letters)
  expect traps(lexicon, letters).any(span => has_twin(letters, span, safe))
}

test "where an ant stands is no clue to whether a safe word begins there" {
  set_time_limit(120s)

  // With words of one size, all of a level's rings have the same seats.
  (lexicon, level) = (Lexicon.new("ant pan tea", ""), each(1, 2, 3))
  var starts = List.filled(3 * word_count(level), 0)
  for seed in 0..450 {
    for span in solver.safe_moves(lexicon, dealt(lexicon, level, seed)) { starts[span.start] += 1 }
  }

  fair = starts.sum() / starts.size
  for count in starts { expect fair / 2 <= count <= fair * 3 / 2 }
}
