import ./fixtures { is_same_ring }
import ./words

test "a word is tucked in anywhere, even across the end of the list" {
  cat: Word = copy "cat".bytes
  expect tuck("dog", cat, 0) == "catdog".bytes
  expect tuck("dog", cat, 2) == "docatg".bytes
  expect tuck("dog", cat, 4) == "tdogca".bytes
  expect tuck("", cat, 2) == "atc".bytes
}

test "a ring has the letters of its words" (seed: u32) {
  var rng = random.new(seed)
  expect weave(Lexicon.new("cat", ""), 3, edit rng).sorted() == "aaacccttt".bytes
}

test "a seed always gives the same ring" {
  lexicon = words.built_in()
  var first = random.new(1), second = random.new(1)
  expect weave(lexicon, 5, edit first) == weave(lexicon, 5, edit second)
}

test "only a familiar word that's on the ring is repeated" (seed: u32) {
  lexicon = Lexicon.new("cat dog", "cats")
  var rng = random.new(seed)
  expect repeat_a_word(lexicon, "cats", edit rng).sorted() == "aaccstt".bytes
  expect repeat_a_word(lexicon, "xyz", edit rng) == "xyz".bytes
}

test "a spin keeps the ants in their order" (seed: u32) {
  var rng = random.new(seed)
  expect is_same_ring(spin(Lexicon.new("cat dog", ""), "docatg", edit rng), "docatg")
}
