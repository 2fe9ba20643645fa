fn starts(letters: Str, word: Str) -> List<Int> { find(letters, word).map(span => span.start) }

test "a word reads clockwise, even across the end of the list" {
  expect starts("xcatx", "cat") == [1]
  expect starts("atxxc", "cat") == [4]
  expect starts("tca", "cat") == [1]
  expect starts("xtacx", "cat").is_empty()
}

test "a word can't use an ant twice, or none" {
  expect starts("tes", "test").is_empty()
  expect starts("cat", "").is_empty() and starts("", "cat").is_empty()
}

test "a word is found in each of its places, even if they overlap" {
  expect starts("catxcat", "cat") == [0, 4]
  expect starts("xevevex", "eve") == [1, 3]
}

test "the others close the gap" {
  expect without("docatg".bytes, Span { start: 2, size: 3 }) == "dog".bytes
  expect without("atdogc".bytes, Span { start: 5, size: 3 }) == "dog".bytes
  expect without("tca".bytes, Span { start: 1, size: 3 }).is_empty()
}
