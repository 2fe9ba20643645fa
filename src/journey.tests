import codec
import ./app { App }
import ./fixtures { lexicon }
import ./words { Lexicon }

// A journey on level 2, with 3 stars for level 1, on DOCATG with CAT fed and DOG marked.
fn midway() -> Journey {
  var so_far = Progress.new(seed: 42, highest_open: 1), game = Game.new("docatg")
  _ = so_far.advance(1)
  so_far.record_win(1, 3)
  _ = so_far.advance(2)
  expect game.feed(lexicon(), Span { start: 2, size: 3 })
  Journey { progress: so_far, level: 2, game, worth: 2, hint: Span { start: 0, size: 3 } }
}

fn resume(familiar: Str, saved: Journey) -> App {
  App.resume(Frozen.of(Lexicon.new(familiar, "")), saved)
}

test "a journey goes on where it was, and its words can still be undone" {
  var app = App.resume(lexicon(), decode(encode(midway())) else panic("it's damaged"))
  expect app.journey() == midway() and app.notice is none
  app.undo()
  expect app.game == Game.new("docatg") and app.worth == 2
}

// An earlier version of the built game saved this.
const old_file = """
  28610a4a8570427f66447c4e854e9582f461fcfa07050102828098e9eca2023814f83d010100011f2112b0737cd77845
  8394141c745b77a10265837bc744636f6e65ae02380c39b500187201186d02186803186f041872051865061873071873
  08186309186f0a186e0b18650c18740d186f4e726d686f72657373636f6e65746faa02380c39b500187201186d021868
  03186f0418720518650618730718730c18740d186f
  """

test "a journey from an earlier version opens, and is saved as the same bytes" {
  saved = codec.from_hex(old_file.replace("\n", "")) else panic("it isn't hex")
  app = App.resume(Frozen.of(words.built_in()), decode(saved) else panic("it's damaged"))
  expect app.level == 2 and app.worth == 1 and app.progress.total_stars() == 1
  expect app.game.letters() == "rmhoressto".bytes and app.hint?.size == 5
  expect encode(app.journey()) == saved
}

test "a journey that's cut short, added to or changed in any bit is damaged" {
  saved = encode(midway())
  expect decode("hello") is none and decode(saved + [0]) is none
  for at in 0..saved.size {
    expect decode(saved[..at]) is none
    for bit in 0..8 {
      var changed = copy saved
      changed[at] ^= u8(1) << bit
      expect decode(changed) is none
    }
  }
}

test "a ring that no longer fits the word list is replaced, and the stars stay" {
  (familiar, hint) = each(
    ("dog doc atg", midway().hint),  // The fed word has gone.
    ("cat doc atg", midway().hint),  // The hinted word has gone.
    ("cat ash", none),               // The dealt ring can't be emptied.
  )
  app = resume(familiar, Journey { ..midway(), hint })
  expect app.notice == :ring_replaced and app.level == 2 and app.worth == 3 and app.hint is none
  expect app.game == Game.new(levels.in_series(app.lexicon, 42, 2, place: 1))
  expect app.progress.standings.map(level => (level.best, level.rings_dealt)) == [(3, 1), (0, 2)]
}

test "a ring that still fits is kept, even if it's now at a dead end" {
  saved = Journey { ..midway(), hint: none }
  app = resume("cat doc atg", saved)
  expect app.journey() == saved and app.notice is none
}

test "a hint that would now strand ants is dropped, and its cost isn't" {
  var before = App.on_solvable_ring(lexicon(), "acatsh")
  before.ask_for_hint()
  expect before.hint == Span { start: 1, size: 3 }

  app = resume("cat aca tsh", before.journey())
  expect app.journey() == Journey { ..before.journey(), hint: none } and app.worth == 2
}
