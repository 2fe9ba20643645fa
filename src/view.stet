// What the screen shows.
import extra/term_ui as ui
import extra/tui { Frame, Run, Style }
import ./animation { Animation, frame_time }
import ./app { App, Notice }
import ./autosave { Autosave }
import ./controls
import ./journey { Journey }
import ./levels { Level }
import ./progress { Progress, Stars }
import ./ring
import ./scene { Look, amber, capitals }
import ./words

// The ring, with a title above it, four rows below it and the list of fed words to one side.
const min_columns = scene.min_columns + 17
const min_rows = scene.min_rows + 5

// The list shows this many levels at a time.
const listed_levels = min_rows - 7

const plain = Style {}
const dim = Style { dim: true }
const warning = Style { color: :red }
const golden = Style { color: amber, bold: true }

const victory = "Every ant is fed!"

pub data Stage {
  app: App,
  cursor: Level? = none,  // while the list is open, the level that Enter would play
  animation: Animation = Animation {},
  autosave: Autosave = Autosave.new(),
}

// `save` is given each change to the journey before that's drawn, and returns false if it failed.
pub fn show(edit stage: Stage, save: fn(Journey) -> Bool) {
  ui.on_event(event => {
    before = stage.app.game
    is_handled = controls.handle(edit stage.app, edit stage.cursor, event)
    stage.animation.follow(before, stage.app.game, ui.elapsed())
    is_handled
  })

  stage.autosave.save_if_changed(stage.app.journey(), save)

  // The timer's only job is to make the view run again while something moves.
  now = ui.elapsed()
  if stage.animation.is_moving(stage.app.game, now) { _ = ui.every("frame", frame_time) }
  ui.canvas((edit frame) => draw(edit frame, stage, now))
}

fn draw(edit frame: Frame, stage: Stage, now: Duration) {
  if frame.columns < min_columns or frame.rows < min_rows {
    frame.put(0, 0, "The ants need {min_columns} by {min_rows}.", plain)
    frame.put(0, 1, "Please enlarge the window.", plain)
    draw_save_warning(edit frame, 0, min(2, frame.rows - 1), stage)
    return
  }

  // In a tall window, the game keeps together in the middle.
  top = (frame.rows - min_rows) / 2
  match stage.cursor {
    some(cursor) => draw_list(edit frame, top, stage.app.progress, cursor)
    none => draw_ring(edit frame, top, stage, now)
  }

  frame.put(margin(frame), top, "Ants Around the Syrup", golden)
  draw_save_warning(edit frame, margin(frame), top + 2, stage)
}

fn draw_save_warning(edit frame: Frame, column: Int, row: Int, stage: Stage) {
  if not stage.autosave.is_saved {
    frame.put(column, row, "Not saved", Style { ..warning, bold: true })
  }
}

fn margin(frame: Frame) -> Int { max((frame.columns - 80) / 2, 0) + 1 }

fn draw_list(edit frame: Frame, top: Int, so_far: Progress, cursor: Level) {
  total = "Total: {so_far.total_stars().with_noun("star", "stars")}"
  frame.put(frame.columns - margin(frame) - total.size, top, total, plain)
  put_centered(edit frame, top + 2, [Run { text: "Choose a level" }])

  // A long list scrolls to keep the cursor in the middle.
  highest = so_far.highest_open()
  first = max(min(cursor - listed_levels / 2, highest - listed_levels + 1), 1)
  last = min(first + listed_levels - 1, highest)
  for level in first..=last {
    number = "{level}".pad_start("{highest}".size)
    best = stars(so_far.standing(level).best)
    row = "{if level == cursor { ">" } else { " " }} Level {number}  {best}"
    style = if level == cursor { golden } else { plain }
    frame.put(frame.columns / 2 - 12, top + 4 + level - first, row, style)
  }

  if first > 1 {
    put_centered(edit frame, top + 3, [Run { text: "↑ more", style: dim }])
  }

  if last < highest {
    put_centered(edit frame, top + 4 + listed_levels, [Run { text: "↓ more", style: dim }])
  }

  keys = key_help([("↑ ↓", "choose"), ("Enter", "play"), ("Esc", "back"), ("^Q", "quit")])
  put_centered(edit frame, top + min_rows - 1, keys)
}

fn draw_ring(edit frame: Frame, top: Int, stage: Stage, now: Duration) {
  app = stage.app
  var picture = Frame.new((frame.columns, scene.min_rows))
  places = app.places()
  stage.animation.draw(edit picture, app.game, now, at => look(app, places, at))
  frame.put_frame(0, top + 1, picture)
  draw_score(edit frame, top, app)

  put_centered(edit frame, top + min_rows - 4, prompt(app))
  put_centered(edit frame, top + min_rows - 3, [message(app)])
  put_centered(edit frame, top + min_rows - 2, key_help(ring_keys(app)))
  other_keys = key_help([("^N", "new ring"), ("^P", "levels"), ("^Q", "quit")])
  put_centered(edit frame, top + min_rows - 1, other_keys)
}

fn look(app: App, places: [ring.Span], at: Size) -> Look {
  require at < app.game.ants.size

  spec size = app.game.ants.size
  claim (result is :selected) == (app.selected is some(span) and span.covers(at, size))
  claim if result is :hinted { app.hint is some(span) and span.start == at }

  count = app.game.ants.size
  if app.selected is some(span) and span.covers(at, count) { return :selected }
  if places.any(span => span.covers(at, count)) { return :spelled }
  if app.hint?.start == some(at) { :hinted } else { :hungry }
}

// If Enter feeds a chosen copy, the ants that leave are exactly those that were marked as chosen.
// Nothing calls this. It's here so that `stet prove` proves its claim.
pub fn marked_ants_leave(app: App, at: Size) -> Bool {
  require app.selected is not none and at < app.game.ants.size

  claim result

  is_marked = look(app, app.places(), at) is :selected
  var after = app
  after.submit()
  after.game == app.game or is_marked == not after.game.ants.has(app.game.ants[at])
}

fn draw_score(edit frame: Frame, top: Int, app: App) {
  frame.put(margin(frame), top + 1, "Level {app.level}", dim)
  put_centered(edit frame, top, [Run { text: stars(app.worth), style: golden }])

  right = frame.columns - margin(frame)
  fed = app.game.dealt.size - app.game.ants.size
  score = "{fed} of {app.game.dealt.size} fed"
  frame.put(right - score.size, top, score, plain)
  for at, meal in app.game.meals {
    frame.put(right - meal.word.size, top + 1 + at, capitals(meal.word), Style { color: amber })
  }
}

// The shapes and the number both work without color.
fn stars(count: Stars) -> Text {
  "{"★".repeat(count)}{"☆".repeat(3 - count)} {count.with_noun("star", "stars")}"
}

fn put_centered(edit frame: Frame, row: Int, runs: [Run]) {
  // A row that's too long loses its start, so that the end of what was typed still shows.
  spare = frame.columns - tui.row_width(runs)
  frame.put_row(min(spare / 2, spare), row, runs)
}

fn prompt(app: App) -> List<Run> {
  claim result.any(run => run.text == victory) == app.game.ants.is_empty()

  if app.game.is_won() { return [Run { text: victory, style: golden }] }
  style = if app.places().is_empty() { warning } else { Look.spelled.style }
  [
    Run { text: "> ", style: dim },
    Run { text: capitals(app.typed), style },
    Run { text: "_", style: dim },
  ]
}

fn message(app: App) -> Run {
  if app.notice is some(notice) { return describe(notice, app) }
  if app.game.is_won() { return Run { text: "Press Enter for the next ring." } }

  places = app.places()
  if app.selected is some(span) and places.find(span) is some(at) and places.size > 1 {
    return Run { text: "Which one leaves? This is {at + 1} of {places.size}." }
  }

  if app.hint is some(span) {
    if app.selected is not none { return Run { text: "Press Enter to feed them." } }
    first = "\{{capitals([app.game.ants[span.start].letter])}}"
    return Run { text: "Try {span.size} letters from {first}. Press ? again for the word." }
  }

  Run { text: "Type a word that reads clockwise.", style: dim }
}

fn describe(notice: Notice, app: App) -> Run {
  text = match notice {
    :too_short => "A word needs at least {words.shortest} letters."
    :not_on_ring => "Those letters don't read clockwise along the ring."
    :not_a_word(letters) => "The ants don't know {capitals(letters)}."
    :dead_end(count) =>
      "This ring can't be emptied now. Undo {count.with_noun("word", "words")} with Ctrl-U."
    :ring_replaced => "The word list has changed, so your ring was replaced."
    :nothing_to_undo => "There's nothing to undo."
    :no_words_left => "No words are left for {app.game.ants.size.with_noun("hungry ant", "hungry ants")}. Undo with Ctrl-U."
  }

  Run { text, style: warning }
}

fn ring_keys(app: App) -> List<(Text, Text)> {
  if app.game.is_won() {
    [("Enter", "next ring"), ("^U", "undo"), ("^R", "restart")]
  } else if app.selected is not none and app.places().size > 1 {
    [("Tab ← →", "choose"), ("Enter", "feed"), ("Esc", "cancel")]
  } else {
    [("Enter", "feed"), ("?", "hint"), ("^U", "undo"), ("^R", "restart")]
  }
}

fn key_help(keys: [(Text, Text)]) -> List<Run> {
  var runs = List<Run>()
  for (key, action) in keys {
    runs.push(Run { text: " {key} " })
    runs.push(Run { text: "{action} ", style: dim })
  }

  runs
}
