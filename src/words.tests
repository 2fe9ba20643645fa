test "familiar words, rarer ones and their endings are all accepted" {
  lexicon = built_in()
  for word in ["syrup", "ant", "ants", "ere", "tapped", "strand", "stranded"] {
    expect lexicon.accepts(word)
  }

  for word in ["", "at", "syrpu", "ANT"] { expect not lexicon.accepts(word) }
}

test "every listed word can be typed, and is listed once" {
  lexicon = built_in()
  expect lexicon.accepted.all(word => word.all(letter => letter is 'a'..='z'))
  expect lexicon.accepted.size == familiar_words.words().count() + other_words.words().count()
}
