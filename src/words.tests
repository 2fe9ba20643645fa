test "familiar words, rarer ones and their endings are all accepted" {
  lexicon = built_in()
  for word in ["syrup", "ant", "ants", "ere", "tapped", "strand", "stranded"] {
    expect lexicon.accepts(word)
  }

  for word in ["", "at", "syrpu", "ANT"] { expect not lexicon.accepts(word) }
}

test "the words that a player found missing are accepted" {
  reported = """
    restore notable breath weather slight sprawl loosen threat stretch prefer because teacher
    morning brother promise together rainbow pancake teacup oatmeal beehive oral
    """

  lexicon = built_in()
  expect reported.words().filter(word => not lexicon.accepts(word)).join(" ") == ""
}

test "the lists are split at white space, and nothing else is accepted" {
  lexicon = Lexicon.new(" cat\ndog\n", "cats  stranded")
  expect lexicon.familiar.map(word => word.utf8_lossy()) == ["cat", "dog"]
  expect lexicon.accepted.keys().map(word => word.utf8_lossy()).sorted()
    == ["cat", "cats", "dog", "stranded"]
}

test "rings are built from short words, so that they fit on the screen" {
  expect built_in().familiar.all(word => word.size <= 5)
}

test "every listed word can be typed, and is listed once" {
  lexicon = built_in()
  expect lexicon.accepted.all(word => word.all(letter => letter is 'a'..='z'))
  expect lexicon.accepted.size == familiar_words.words().count() + other_words.words().count()
}
