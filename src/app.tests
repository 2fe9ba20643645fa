import ./fixtures { lexicon }
import ./model

fn App.enter(edit self, word: Str) {
  for letter in word.bytes { @type_letter(letter) }
  @submit()
}

fn App.seats(self) -> List<Int> { @game.ants.map(ant => ant.seat) }

test "typing each word empties the ring, and the next ring is a level higher" {
  var app = App.on_solvable_ring(lexicon(), "docatg")
  app.enter("cat")
  expect app.game.letters() == "dog".bytes and app.typed.is_empty() and app.notice is none
  app.enter("dog")
  expect app.game.is_won()
  app.deal()
  expect app.level == 2 and not app.game.is_won() and app.game.meals.is_empty()
}

test "one hungry ant is enough to stay on the level" {
  var app = App.on_solvable_ring(lexicon(), "dogcats")
  app.enter("dog")
  app.enter("cat")
  expect app.seats() == [6] and not app.game.is_won()
  app.deal()
  expect app.level == 1
}

test "giving up on a ring stays on its level" {
  var app = App.on_solvable_ring(lexicon(), "docatg")
  app.deal()
  expect app.level == 1
}

test "each deal carries on from the seed, whatever is played between" {
  set_time_limit(120s)
  (built_in, seed) = (Frozen.of(words.built_in()), each(1, 2))
  var app = App.new(built_in, 1, seed)
  var seen = List<List<u8>>()
  for given_up in 0..3 {
    expect app.game == Game.new(levels.in_series(built_in, seed, 1, given_up))
    expect not seen.has(app.game.dealt)
    seen.push(app.game.dealt)
    app.ask_for_hint()
    app.ask_for_hint()
    app.submit()
    app.undo()
    app.deal()
  }
}

fn App.win(edit self) {
  while not @game.is_won() {
    @ask_for_hint()
    @ask_for_hint()
    @submit()
  }
}

type Round = won | given_up | won_and_undone

fn App.finish(edit self, round: Round) {
  if round is not :given_up { @win() }
  if round is :won_and_undone { @undo() }
  @deal()
}

test "a level's rings follow from the seed, however it's reached" (seed: Int, rounds: [Round; 4]) {
  set_time_limit(120s)
  var app = App.new(lexicon(), 1, seed), given_up = 0
  for round in rounds {
    app.finish(round)
    given_up = if round is :won { 0 } else { given_up + 1 }

    var friend = App.new(lexicon(), app.level, seed)
    for _ in 0..given_up { friend.deal() }
    expect app.game == friend.game
  }
}

test "a seed deals the same rings in every version" {
  built_in = Frozen.of(words.built_in())
  expect App.new(built_in, 1, 42).game.dealt == "unchoapsl".bytes

  var app = App.new(built_in, 6, 42)
  expect app.game.dealt == "rowarowestincochrsug".bytes
  app.deal()
  expect app.game.dealt == "nphogituhogbftuseeca".bytes
  app.win()
  app.deal()
  expect app.game.dealt == "tmumplbroochirrestones".bytes
}

test "a ring that's passed over changes no other in its series" {
  var app = App.new(Frozen.of(words.built_in()), 2, 1331)
  expect app.game.dealt == "sssenogralamp".bytes
  app.deal()
  expect app.game.dealt == "heepecanpfels".bytes
}

test "a ring that's already saved goes on, though it has a rude word" {
  built_in = Frozen.of(words.built_in())
  resumed = App.resume(built_in, App.on_solvable_ring(built_in, "awsalcograss", 2, 6).journey())
  expect resumed.game.letters() == "awsalcograss".bytes and resumed.notice is none
}

fn App.bests(self) -> List<Int> { @progress.standings.map(standing => standing.best) }

test "a win earns the ring's worth and opens the next level, and undoing it takes back neither" {
  var app = App.on_solvable_ring(lexicon(), "docatg")
  app.enter("cat")
  expect app.bests() == [0]
  app.enter("dog")
  expect app.bests() == [3, 0]
  app.undo()
  expect app.bests() == [3, 0]
  app.enter("dog")
  expect app.worth == 2 and app.bests() == [3, 0]
  app.deal()
  app.win()
  expect app.bests() == [3, 1, 0]
}

test "a word that's refused says why, and feeds nobody" {
  (word, reason) = each(
    ("at", Notice.too_short),
    ("dog", Notice.not_on_ring),
    ("tac", Notice.not_on_ring),
    ("oca", Notice.not_a_word(copy "oca".bytes)),
  )
  var app = App.on_solvable_ring(lexicon(), "docatg")
  app.enter(word)
  expect app.notice == some(reason) and app.game == Game.new("docatg") and app.typed.is_empty()
}

test "every built-in word is fed, even across the end of the list" {
  set_time_limit(120s)
  built_in = Frozen.of(words.built_in())
  for at, word in built_in.accepted.keys() {
    turn = at % word.size
    var app = App.on_solvable_ring(built_in, word[turn..] + word[..turn])
    for letter in word { app.type_letter(letter) }
    app.submit()
    if app.places().size > 1 { app.submit() }  // "mama" reads from two places
    expect app.game.is_won()
  }
}

test "the player chooses between the copies of a word" {
  var app = App.on_solvable_ring(Frozen.of(Lexicon.new("cat xyz", "")), "catxcatycatz")
  app.enter("cat")
  expect app.game.meals.is_empty() and app.selected?.start == 0
  app.select_next(is_clockwise: false)
  expect app.selected?.start == 8
  app.select_next(is_clockwise: true)
  app.select_next(is_clockwise: true)
  app.submit()
  expect app.seats() == [0, 1, 2, 3, 7, 8, 9, 10, 11]
}

test "editing the word drops the selection" {
  var app = App.on_solvable_ring(lexicon(), "catscat")
  app.enter("cat")
  app.enter("s")
  expect app.seats() == [4, 5, 6]
}

test "stranded ants are pointed out, and undo rescues them" {
  var app = App.on_solvable_ring(lexicon(), "acatsh")
  app.enter("cats")
  expect app.notice == :no_words_left
  app.undo()
  expect app.game == Game.new("acatsh") and app.notice is none
  app.undo()
  expect app.notice == :nothing_to_undo
}

test "a hint marks a word, and a second one types it" {
  var app = App.on_solvable_ring(lexicon(), "acatsh")
  app.ask_for_hint()
  expect app.hint == Span { start: 1, size: 3 } and app.typed.is_empty()
  app.ask_for_hint()
  expect app.typed == "cat".bytes and app.game.meals.is_empty()
  app.submit()
  expect app.game.letters() == "ash".bytes and app.hint is none
}

test "a hint lasts through typing, and goes when the ring changes" {
  var app = App.on_solvable_ring(lexicon(), "dogacatsh")
  app.enter("dog")
  app.ask_for_hint()
  app.enter("xyz")
  app.type_letter('c')
  app.erase_letter()
  expect app.hint == Span { start: 1, size: 3 }
  app.undo()
  expect app.hint is none
}

test "of two copies, the hinted one is offered first" {
  twins = Frozen.of(Lexicon.new("ant antsy", ""))
  var app = App.on_solvable_ring(twins, "antsanty")
  app.ask_for_hint()
  for letter in "ant".bytes { app.type_letter(letter) }
  app.submit()
  expect app.selected?.start == 4
}

test "Tab and the arrows offer the hinted copy first too" {
  twins = Frozen.of(Lexicon.new("ant antsy", ""))
  var app = App.on_solvable_ring(twins, "antsanty")
  app.ask_for_hint()
  for letter in "ant".bytes { app.type_letter(letter) }
  app.select_next(is_clockwise: each(true, false))
  expect app.selected?.start == 4
}

test "at a dead end, a hint says how far to go back" {
  var app = App.on_solvable_ring(lexicon(), "dogacatshdog")
  app.enter("dog")
  app.submit()
  app.enter("cats")
  app.enter("dog")
  app.ask_for_hint()
  expect app.notice == :dead_end(2)
  app.undo()
  app.ask_for_hint()
  expect app.notice == :dead_end(1)
  app.undo()
  app.ask_for_hint()
  expect app.notice is none and app.hint is not none
}

test "the copy that's offered first is no likelier to be the safe one" {
  set_time_limit(120s)
  built_in = Frozen.of(words.built_in())
  var safe_offers = 0
  for seed in 0..300 {
    var app = App.new(built_in, 3, seed)
    letters = app.game.letters()
    safe = solver.safe_moves(built_in, letters)
    safe_words = safe.map(span => ring.read(letters, span))
    twin = safe_words.first_where(word => ring.find(letters, word).any(span => not safe.has(span)))
    app.enter((twin else panic("no word is safe in only one place")).utf8_lossy())
    if app.selected is some(span) and safe.has(span) { safe_offers += 1 }
  }

  expect 120 <= safe_offers <= 180
}

test "a player's ring is taken as given if the model can win it, and otherwise refused" (
  tucks: [(u8, u8); 4],
) {
  pieces = ["ant", "PAN", "tEa", "pant", "", "a", "NT"]
  var given = ""
  for (piece, at) in tucks {
    given.insert(at % (given.size + 1), pieces[piece % pieces.size])
  }

  letters = given.bytes.lower_ascii()
  app = App.on_ring_if_solvable(Frozen.of(Lexicon.new(model.familiar, model.rare)), given, 1, 0)
  expect (app is not none) == (not letters.is_empty() and model.can_win(letters))
  if app is some(started) {
    expect started.game.letters() == letters and started.worth == 3
  }
}

test "the rings after a player's own are as they would have been" (seed: Int, rounds: [Round; 2]) {
  set_time_limit(120s)
  var own = App.on_ring_if_solvable(lexicon(), "docatg", 2, seed) else panic("it was refused")
  var usual = App.new(lexicon(), 2, seed)
  for round in rounds {
    own.finish(round)
    usual.finish(round)
    expect own.journey() == usual.journey()
  }
}
