// Draws the ring, with the score above it, and the prompt, a message and the keys below.
import extra/tui { Frame, Run, Style }
import ./animation { Animation }
import ./app { App, Notice }
import ./layout {
  dim, first_fed_row, golden, key_help, last_row, level_row, margin, message_row, picture_row,
  plain, prompt_row, put_centered, ring_keys_row, stars, title_row, warning,
}
import ./ring
import ./scene { Look, amber, capitals }
import ./words

const victory = "Every ant is fed!"

pub fn draw(edit frame: Frame, top: Int, app: App, animation: Animation, now: Duration) {
  var picture = Frame.new((frame.columns, scene.min_rows))
  places = app.places()
  animation.draw(edit picture, app.game, now, at => look(app, places, at))
  frame.put_frame(0, top + picture_row, picture)
  draw_score(edit frame, top, app)

  put_centered(edit frame, top + prompt_row, prompt(app))
  put_centered(edit frame, top + message_row, [message(app)])
  put_centered(edit frame, top + ring_keys_row, key_help(ring_keys(app)))
  other_keys = key_help([("^N", "new ring"), ("^P", "levels"), ("^Q", "quit")])
  put_centered(edit frame, top + last_row, other_keys)
}

fn look(app: App, places: [ring.Span], at: Size) -> Look {
  require at < app.game.ants.size

  spec size = app.game.ants.size
  claim (result is :selected) == (app.selected is some(span) and span.covers(at, size))
  claim if result is :hinted { app.hint is some(span) and span.start == at }

  count = app.game.ants.size
  if app.selected is some(span) and span.covers(at, count) { return :selected }
  if places.any(span => span.covers(at, count)) { return :spelled }
  if app.hint?.start == some(at) { :hinted } else { :hungry }
}

// If Enter feeds a chosen copy, the ants that leave are exactly those that were marked as chosen.
// Nothing calls this. It's here so that `stet prove` proves its claim.
pub fn marked_ants_leave(app: App, at: Size) -> Bool {
  require app.selected is not none and at < app.game.ants.size

  claim result

  is_marked = look(app, app.places(), at) is :selected
  var after = app
  after.submit()
  after.game == app.game or is_marked == not after.game.ants.has(app.game.ants[at])
}

fn draw_score(edit frame: Frame, top: Int, app: App) {
  frame.put(margin(frame), top + level_row, "Level {app.level}", dim)
  put_centered(edit frame, top + title_row, [Run { text: stars(app.worth), style: golden }])

  right = frame.columns - margin(frame)
  fed = app.game.dealt.size - app.game.ants.size
  score = "{fed} of {app.game.dealt.size} fed"
  frame.put(right - score.size, top + title_row, score, plain)
  for at, meal in app.game.meals {
    word = capitals(meal.word)
    frame.put(right - meal.word.size, top + first_fed_row + at, word, Style { color: amber })
  }
}

fn prompt(app: App) -> List<Run> {
  claim result.any(run => run.text == victory) == app.game.ants.is_empty()

  if app.game.is_won() { return [Run { text: victory, style: golden }] }
  style = if app.places().is_empty() { warning } else { Look.spelled.style }
  [
    Run { text: "> ", style: dim },
    Run { text: capitals(app.typed), style },
    Run { text: "_", style: dim },
  ]
}

fn message(app: App) -> Run {
  if app.notice is some(notice) { return describe(notice, app) }
  if app.game.is_won() { return Run { text: "Press Enter for the next ring." } }

  places = app.places()
  if app.selected is some(span) and places.find(span) is some(at) and places.size > 1 {
    return Run { text: "Which one leaves? This is {at + 1} of {places.size}." }
  }

  if app.hint is some(span) {
    if app.selected is not none { return Run { text: "Press Enter to feed them." } }
    first = "\{{capitals([app.game.ants[span.start].letter])}}"
    return Run { text: "Try {span.size} letters from {first}. Press ? again for the word." }
  }

  Run { text: "Type a word that reads clockwise.", style: dim }
}

fn describe(notice: Notice, app: App) -> Run {
  text = match notice {
    :too_short => "A word needs at least {words.shortest} letters."
    :not_on_ring => "Those letters don't read clockwise along the ring."
    :not_a_word(letters) => "The ants don't know {capitals(letters)}."
    :dead_end(count) =>
      "This ring can't be emptied now. Undo {count.with_noun("word", "words")} with Ctrl-U."
    :ring_replaced => "The word list has changed, so your ring was replaced."
    :nothing_to_undo => "There's nothing to undo."
    :no_words_left => "No words are left for {app.game.ants.size.with_noun("hungry ant", "hungry ants")}. Undo with Ctrl-U."
  }

  Run { text, style: warning }
}

fn ring_keys(app: App) -> List<(Text, Text)> {
  if app.game.is_won() {
    [("Enter", "next ring"), ("^U", "undo"), ("^R", "restart")]
  } else if app.selected is not none and app.places().size > 1 {
    [("Tab ← →", "choose"), ("Enter", "feed"), ("Esc", "cancel")]
  } else {
    [("Enter", "feed"), ("?", "hint"), ("^U", "undo"), ("^R", "restart")]
  }
}
