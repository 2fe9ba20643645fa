import ./app { App }
import ./fixtures { lexicon }
import ./words { Lexicon }

// A journey on level 2, with 3 stars for level 1, on DOCATG with CAT fed and DOG marked.
fn midway() -> Journey {
  var so_far = Progress.new(seed: 42, highest_open: 1), game = Game.new("docatg")
  _ = so_far.advance(1)
  so_far.record_win(1, 3)
  _ = so_far.advance(2)
  expect game.feed(lexicon(), Span { start: 2, size: 3 })
  Journey { progress: so_far, level: 2, game, worth: 2, hint: Span { start: 0, size: 3 } }
}

fn resume(familiar: Str, saved: Journey) -> App {
  App.resume(Frozen.of(Lexicon.new(familiar, "")), saved)
}

test "a journey goes on where it was, and its words can still be undone" {
  var app = App.resume(lexicon(), decode(encode(midway())) else panic("it's damaged"))
  expect app.journey() == midway() and app.notice is none
  app.undo()
  expect app.game == Game.new("docatg") and app.worth == 2
}

test "a journey that's cut short, added to or changed in any bit is damaged" {
  saved = encode(midway())
  expect decode("hello") is none and decode(saved + [0]) is none
  for at in 0..saved.size {
    expect decode(saved[..at]) is none
    for bit in 0..8 {
      var changed = copy saved
      changed[at] ^= u8(1) << bit
      expect decode(changed) is none
    }
  }
}

test "a ring that no longer fits the word list is replaced, and the stars stay" {
  (familiar, hint) = each(
    ("dog doc atg", midway().hint),  // The fed word has gone.
    ("cat doc atg", midway().hint),  // The hinted word has gone.
    ("cat ash", none),               // The dealt ring can't be emptied.
  )
  app = resume(familiar, Journey { ..midway(), hint })
  expect app.notice == :ring_replaced and app.level == 2 and app.worth == 3 and app.hint is none
  expect app.game == Game.new(levels.in_series(app.lexicon, 42, 2, place: 1))
  expect app.progress.standings.map(level => (level.best, level.rings_dealt)) == [(3, 1), (0, 2)]
}

test "a ring that still fits is kept, even if it's now at a dead end" {
  saved = Journey { ..midway(), hint: none }
  app = resume("cat doc atg", saved)
  expect app.journey() == saved and app.notice is none
}

test "a hint that would now strand ants is dropped, and its cost isn't" {
  var before = App.with_ring(lexicon(), "acatsh")
  before.ask_for_hint()
  expect before.hint == Span { start: 1, size: 3 }

  app = resume("cat aca tsh", before.journey())
  expect app.journey() == Journey { ..before.journey(), hint: none } and app.worth == 2
}
