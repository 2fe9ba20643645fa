fn pets() -> Lexicon { Lexicon.new("cat dog", "") }

test "removing one word brings the next together, and the last one wins" {
  var game = Game.new("docatg")
  expect game.feed(pets(), Span { start: 2, size: 3 })
  expect game.letters() == "dog".bytes and not game.is_won()
  expect game.ants.map(ant => ant.seat) == [0, 1, 5]
  expect game.feed(pets(), Span { start: 0, size: 3 }) and game.is_won()
}

test "letters that aren't a word stay where they are" {
  var game = Game.new("docatg")
  span = each(Span { start: 0, size: 3 }, Span { start: 6, size: 3 }, Span { start: 2, size: 7 })
  expect not game.feed(pets(), span) and game == Game.new("docatg")
}

test "undo goes back a word at a time, as far as the start" {
  var game = Game.new("atdogc")
  expect game.feed(pets(), Span { start: 5, size: 3 })
  expect game.feed(pets(), Span { start: 0, size: 3 })
  expect game.undo() and game.letters() == "dog".bytes
  expect game.undo() and game == Game.new("atdogc")
  expect not game.undo()
}
