import random
import ./fixtures { left_by_hints }
import ./puzzle

fn hinted_word(lexicon: Lexicon, letters: Str) -> Text? {
  ring.read(letters, try hint(lexicon, letters)).utf8_lossy()
}

test "the obvious word can strand letters, and the hint avoids it" {
  lexicon = Lexicon.new("cat ash", "cats")
  expect moves(lexicon, "acatsh") == [Span { start: 1, size: 3 }, Span { start: 1, size: 4 }]
  expect safe_moves(lexicon, "acatsh") == [Span { start: 1, size: 3 }]
  expect hinted_word(lexicon, "acatsh") == "cat"
}

test "there's no hint for a dead end or an empty ring" {
  expect hint(Lexicon.new("cat", ""), each("", "ca", "catx", "catxyz")) is none
}

test "a ring is solvable if its words can feed every ant, even if it has none" {
  lexicon = Lexicon.new("cat ash", "cats")
  for letters in ["", "cat", "acatsh"] { expect is_solvable(lexicon, letters) }
  for letters in ["ca", "catx", "catxyz"] { expect not is_solvable(lexicon, letters) }
}

test "only one of a word's two places may be safe" {
  // The other "ant" has the letters that "pan" and "tea" need.
  lexicon = Lexicon.new("ant pan tea", "")
  expect ring.find("panteaant", "ant").size == 2
  expect not safe_moves(lexicon, "panteaant").has(Span { start: 1, size: 3 })
  expect safe_moves(lexicon, "panteaant").has(Span { start: 6, size: 3 })
}

test "a hint prefers familiar words, but uses a rare one if it has to" {
  lexicon = Lexicon.new("car pet", "carpet")
  expect hinted_word(lexicon, "carpet") is some(word) and word.size == 3
  expect hinted_word(Lexicon.new("car", "carpet"), "carpet") == "carpet"
}

test "following the hints empties a woven ring" (seed: u32) {
  lexicon = Lexicon.new("ant tan nap pant", "tap pan pat")
  var rng = random.new(seed)
  letters = puzzle.weave(lexicon, 4, edit rng)
  expect left_by_hints(lexicon, letters).is_empty()
}
