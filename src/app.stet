// A sitting at the game: the ring, the word being typed, and what each command does to them. This
// module knows nothing about the screen.
import ./game { Game }
import ./journey { Journey }
import ./levels { Level }
import ./progress { Progress, Worth, is_one_ring_on, is_one_win_on, keeps_gains }
import ./ring { Span, spells, uncovered }
import ./rude { is_clean }
import ./rules { can_empty, has_short_words, is_move, is_safe }
import ./solver
import ./words { Lexicon }

// What the last command had to say.
pub type Notice =
  | too_short
  | not_on_ring
  | not_a_word(List<u8>)
  | nothing_to_undo
  | no_words_left
  | ring_replaced
  | dead_end(Size)  // this many words have to be undone

pub type App {
  pub readonly lexicon: Frozen<Lexicon>,  // shared, since the App is copied for each key
  pub readonly progress: Progress,
  pub readonly level: Level,
  pub readonly game: Game,
  pub readonly worth: Worth = 3,
  pub readonly typed: List<u8> = [],
  pub readonly selected: Span? = none,  // the copy of the typed word that Enter would feed
  pub readonly hint: Span? = none,      // lasts until the ring changes
  pub readonly notice: Notice? = none,
}
  // The ring and its words
  // However a ring came to be played, it had ants and could be emptied.
  claim @game.dealt.size > 0 and can_empty(@lexicon, @game.dealt)

  // No command brings a ring that has a rude word on it.
  claim every method { @game.dealt == old @game.dealt or is_clean(@game.dealt) }

  // Rings are dealt, played and hinted with the same words.
  claim every method { identical(@lexicon, old @lexicon) }

  // Ants only leave in listed words.
  claim every meal in @game.meals { @lexicon.accepted.has(meal.word) }

  // Typing, choosing and asking for a hint move no ant.
  claim every method except [submit, undo, restart, deal, choose_level] { @game == old @game }

  // Choosing between copies

  // The selected ants spell the typed word.
  claim if @selected is some(span) { spells(@game.letters(), span, @typed) }

  // Any other command drops the choice, so none is left over from another word or ring.
  claim every method except [select_next, submit, ask_for_hint, choose_level] { @selected is none }

  // Of the copies of a word, the one that's offered first is the hinted one.
  claim every method {
    if old @selected is none
        and @selected is not none
        and @hint is some(span)
        and spells(@game.letters(), span, @typed) {
      @selected == @hint
    }
  }

  // Hints

  // Only asking gives a hint, and it lasts just until the ring changes.
  claim every pub method except [ask_for_hint, deal, choose_level] {
    @hint == if @game == old @game { old @hint } else { none }
  }

  // For as long as a hint shows, its word leaves a ring that can be emptied.
  claim if @hint is some(span) { is_safe(@lexicon, @game.letters(), span) }

  // Whenever the player is told that they're stuck, they are.
  claim if @notice is some(:dead_end(_) | :no_words_left) {
    not can_empty(@lexicon, @game.letters())
  }

  // Undoing as many words as a hint says gets out of the dead end, and undoing fewer doesn't.
  claim if @notice is some(:dead_end(count)) { is_way_back(@lexicon, @game, count) }

  // Stars

  // A ring never regains a star.
  claim every method except [deal, choose_level] { @worth <= old @worth }

  // Only undoing and hints cost stars.
  claim every method except [undo, restart, ask_for_hint, deal, choose_level] {
    @worth == old @worth
  }

  // No hint is free.
  claim if @hint is not none or @notice is some(:dead_end(_)) { @worth <= 2 }

  // Levels

  // A level is only left by dealing after a win, or by choosing another that's open.
  claim every method except [deal, choose_level] { @level == old @level }

  // The level is open. Once its ring is won, so is the next, and the stars have been counted.
  claim @level <= @progress.highest_open()
  claim if @game.ants.is_empty() {
    @level < @progress.highest_open() and @progress.standing(@level).best >= @worth
  }

  // Only feeding a word or getting a new ring changes the levels' standings.
  claim every method except [submit, deal, choose_level] { @progress == old @progress }

  // A level's best never falls, no level closes and no series goes back.
  claim every method { keeps_gains(old @progress, @progress) }

spec fn is_way_back(lexicon: Lexicon, game: Game, count: Int) -> Bool {
  1 <= count <= game.meals.size
    and can_empty(lexicon, game.after_undoing(count))
    and every fewer in 0..count { not can_empty(lexicon, game.after_undoing(fewer)) }
}

// Starting a ring

// Every level up to this one is open.
pub fn App.new(lexicon: Frozen<Lexicon>, level: Level, seed: Int) -> App {
  claim can_empty(lexicon, result.game.letters()) and not result.game.is_won()
  claim if has_short_words(lexicon) { result.game.ants.size <= levels.most_ants }
  claim result.worth == 3 and is_clean(result.game.dealt)

  App.on_next_ring(lexicon, Progress.new(seed, level), level)
}

// Starts on small letters that the caller knows can be emptied. They take the place of the first
// ring in the level's series.
pub fn App.on_solvable_ring(
  lexicon: Frozen<Lexicon>,
  letters: [u8],
  level: Level = 1,
  seed: Int = 0,
) -> App {
  proved require letters.size > 0 and can_empty(lexicon, letters)

  var so_far = Progress.new(seed, level)
  _ = so_far.advance(level)
  App { lexicon, progress: so_far, level, game: Game.new(letters) }
}

// The same, for any letters in either case, such as the player's own. Returns none if there are
// none, or they can't be emptied.
pub fn App.on_ring_if_solvable(
  lexicon: Frozen<Lexicon>,
  given: [u8],
  level: Level,
  seed: Int,
) -> App? {
  claim (result is not none) == (given.size > 0 and can_empty(lexicon, given.lower_ascii()))
  claim if result is some(app) { app.game == Game.new(given.lower_ascii()) }
  claim if result is some(app) { app.level == level and app.worth == 3 and app.hint is none }

  // The words and each level's series stand as they would in any other practice.
  claim if result is some(app) {
    identical(app.lexicon, lexicon) and app.progress == App.new(lexicon, level, seed).progress
  }

  letters = given.lower_ascii()
  if letters.is_empty() or not solver.is_solvable(lexicon, letters) { return none }
  App.on_solvable_ring(lexicon, letters, level, seed)
}

// Deals another ring, which is a level higher if this one was emptied.
pub fn App.deal(edit self) {
  claim can_empty(@lexicon, @game.letters()) and not @game.is_won()
  claim if has_short_words(@lexicon) { @game.ants.size <= levels.most_ants }
  claim @hint is none and @worth == 3
  claim @level == old @level + if (old @game.ants).is_empty() { 1 } else { 0 }
  claim identical(self, App.on_next_ring(@lexicon, old @progress, @level))

  self = App.on_next_ring(@lexicon, @progress, if @game.is_won() { @level + 1 } else { @level })
}

// Returns to the ring if it's this level's and isn't won. Otherwise deals this level's next ring.
pub fn App.choose_level(edit self, level: Level) {
  require level <= @progress.highest_open()

  claim @level == level
  claim if level == old @level and not (old @game).is_won() {
    identical(self, old self)
  } else {
    identical(self, App.on_next_ring(@lexicon, old @progress, level))
  }

  if level != @level or @game.is_won() { self = App.on_next_ring(@lexicon, @progress, level) }
}

fn App.on_next_ring(lexicon: Frozen<Lexicon>, take so_far: Progress, level: Level) -> App {
  require level <= so_far.highest_open()

  spec unseen = (old so_far).standings[level - 1].rings_dealt
  claim result.game.dealt == levels.in_series(lexicon, (old so_far).seed, level, unseen)
  claim is_one_ring_on(old so_far, result.progress, level)
  claim result.level == level and result.worth == 3 and result.game.meals.is_empty()
  claim result.hint is none and result.selected is none

  place = so_far.advance(level)
  game = Game.new(levels.in_series(lexicon, so_far.seed, level, place))
  App { lexicon, progress: so_far, level, game }
}

// Going on with a journey

pub fn App.journey(self) -> Journey {
  Journey { progress: @progress, level: @level, game: @game, worth: @worth, hint: @hint }
}

// Goes on with a journey, which may have been saved with another word list.
pub fn App.resume(lexicon: Frozen<Lexicon>, saved: Journey) -> App {
  claim keeps_gains(saved.progress, result.progress) and result.level == saved.level
  claim if result.notice is some(:ring_replaced) {
    result.worth == 3
      and is_one_ring_on(saved.progress, result.progress, saved.level)
      and is_clean(result.game.dealt)
  } else {
    result.game == saved.game and result.worth == saved.worth and result.progress == saved.progress
  }

  if not still_fits(lexicon, saved) {
    return App { ..App.on_next_ring(lexicon, saved.progress, saved.level), notice: :ring_replaced }
  }

  // The hinted word may strand ants, if a word that followed it has gone.
  is_hint_safe =
    saved.hint is some(span) and solver.safe_moves(lexicon, saved.game.letters()).has(span)
  App {
    lexicon,
    progress: saved.progress,
    level: saved.level,
    game: saved.game,
    worth: saved.worth,
    hint: if is_hint_safe { saved.hint } else { none },
  }
}

fn still_fits(lexicon: Lexicon, saved: Journey) -> Bool {
  if saved.hint is some(span) and not lexicon.accepts(ring.read(saved.game.letters(), span)) {
    return false
  }

  saved.game.meals.all(meal => lexicon.accepted.has(meal.word))
    and solver.is_solvable(lexicon, saved.game.dealt)
}

// With the same word list, only the typed word and the message are lost between sittings.
// Nothing calls this. It's here so that `stet prove` proves its claim.
pub fn resumes_as_it_was(app: App) -> Bool {
  claim result

  resumed = App.resume(app.lexicon, app.journey())
  (resumed.progress, resumed.level, resumed.game, resumed.worth, resumed.hint)
    == (app.progress, app.level, app.game, app.worth, app.hint)
}

// Spelling and feeding a word

// Where the typed letters read on the ring.
pub fn App.places(self) -> List<Span> {
  claim every span: Span { result.has(span) == spells(@game.letters(), span, @typed) }

  ring.find(@game.letters(), @typed)
}

pub fn App.type_letter(edit self, letter: u8) {
  claim @typed == if @game.is_won() { old @typed } else { old @typed + [letter] }

  if @game.is_won() { return }
  (@selected, @notice) = (none, none)
  @typed.push(letter)
}

pub fn App.erase_letter(edit self) {
  claim @typed == (old @typed)[..max((old @typed).size - 1, 0)]

  (@selected, @notice) = (none, none)
  _ = @typed.pop()
}

pub fn App.clear_word(edit self) { (@selected, @notice, @typed) = (none, none, []) }

// Selects the next place of the typed word, clockwise or back.
pub fn App.select_next(edit self, is_clockwise: Bool) {
  spec copies = (old self).places()
  claim @typed == old @typed

  // It goes round the copies in turn, so the player can reach any of them.
  claim if copies.size > 1 { @selected is not none }
  claim every at, span in copies {
    if old @selected == some(span) {
      @selected == some(copies[(at + if is_clockwise { 1 } else { -1 }).floor_mod(copies.size)])
    }
  }

  places = @places()
  if places.size < 2 { return }
  @selected = match places.find_where(span => some(span) == @selected) {
    some(at) => places[(at + if is_clockwise { 1 } else { places.size - 1 }) % places.size]
    none => @first_offer(places)
  }
}

// The hint's own mark is hidden once its word is typed, so offering another copy would mislead.
fn App.first_offer(self, places: [Span]) -> Span {
  places.first_where(place => some(place) == @hint) else places[0]
}

// Feeds the typed word. If it appears more than once and none is selected, this only selects one.
pub fn App.submit(edit self) {
  spec letters = (old @game).letters()
  spec word = old @typed

  claim never panics

  // Either nothing changes, or the ants that leave spell the typed word.
  claim @game == old @game or any span: Span {
    spells(letters, span, word)
      and is_move(@lexicon, letters, span)
      and @game.ants == uncovered(old @game.ants, span)
  }

  // A word leaves if it's the selected copy, or the only one.
  claim every span: Span {
    if spells(letters, span, word)
        and is_move(@lexicon, letters, span)
        and (old @selected == some(span) or every other: Span {
          if spells(letters, other, word) { other == span }
        }) {
      @game.ants == uncovered(old @game.ants, span)
    }
  }

  // A word that leaves adds one step to the history, which holds the ring as it was.
  claim @game == old @game
    or (@game.meals.last() is some(meal)
      and meal.word == word
      and meal.before == old @game.ants
      and @game.meals == old @game.meals + [meal]
      and @game.dealt == old @game.dealt)

  // If a listed word is on the ring, Enter feeds it or offers a copy.
  claim every span: Span {
    if spells(letters, span, word) and is_move(@lexicon, letters, span) {
      @game != old @game or (@typed == word and @selected is not none)
    }
  }

  // A win earns the ring's worth and opens the next level, and nothing else does.
  claim if @game.ants.is_empty() and @game != old @game {
    is_one_win_on(old @progress, @progress, @level, @worth)
  } else {
    @progress == old @progress
  }

  // The game never chooses between two copies.
  claim every one: Span {
    every other: Span {
      if one != other and spells(letters, one, word) and spells(letters, other, word) {
        old @selected is not none or @game == old @game
      }
    }
  }

  if @typed.is_empty() { return }
  if @refusal() is some(reason) {
    @clear_word()
    @notice = reason
    return
  }

  places = @places()
  if @selected is none and places.size > 1 {
    @selected = @first_offer(places)
    return
  }

  span = @selected else places[0]
  @clear_word()
  @hint = none
  if not @game.feed(@lexicon, span) { panic("an accepted word wasn't fed") }
  if @game.is_won() {
    @progress.record_win(@level, @worth)
  } else if solver.moves(@lexicon, @game.letters()).is_empty() {
    @notice = :no_words_left
  }
}

fn App.refusal(self) -> Notice? {
  if @typed.size < words.shortest { return :too_short }
  if @places().is_empty() { return :not_on_ring }
  if not @lexicon.accepts(@typed) { return :not_a_word(@typed) }
  none
}

// Undoing

pub fn App.undo(edit self) {
  spec meals = old @game.meals
  claim never panics
  claim if meals.last() is some(meal) {
    @game.ants == meal.before and @game.meals == meals[..meals.size - 1]
  }

  claim if meals.is_empty() { @game == old @game }
  claim @game.dealt == old @game.dealt
  claim @worth == if meals.is_empty() { old @worth } else { min(old @worth, 2) }

  @clear_word()
  if @game.undo() { (@hint, @worth) = (none, min(@worth, 2)) } else { @notice = :nothing_to_undo }
}

// Undoes every word at once, and costs what one undo does.
pub fn App.restart(edit self) {
  spec meals = old @game.meals
  claim @game.letters() == old @game.dealt and @game.meals.is_empty()
  claim if meals.is_empty() { @game == old @game }
  claim @game.dealt == old @game.dealt
  claim @worth == if meals.is_empty() { old @worth } else { min(old @worth, 2) }

  @clear_word()
  if @game.meals.is_empty() {
    @notice = :nothing_to_undo
  } else {
    (@game, @hint, @worth) = (Game.new(@game.dealt), none, min(@worth, 2))
  }
}

// Hints

// The first request marks where a word begins. The second types it, ready for Enter.
pub fn App.ask_for_hint(edit self) {
  claim never panics except ["deep recursion"]  // The search goes one call deeper for each word.
  claim @game.is_won()
    or (@notice is some(:dead_end(_))) == not can_empty(@lexicon, @game.letters())
  claim @game.is_won()
    or @notice is some(:dead_end(_))
    or (@hint is some(span)
      and is_safe(@lexicon, @game.letters(), span)
      and (@selected is none or @selected == @hint))

  // Asking again spells the word that was marked.
  claim if old @hint is not none { @hint == old @hint and @selected == @hint }

  // Spelling a word leaves one star, and a mark or a dead end leaves at most two.
  claim if @game.is_won() { identical(self, old self) }
  claim if not @game.is_won() {
    @worth == if @typed.is_empty() { min(old @worth, 2) } else { 1 }
  }

  if @game.is_won() { return }
  @clear_word()
  letters = @game.letters()
  if @hint is some(span) {
    (@typed, @selected, @worth) = (ring.read(letters, span), span, 1)
    return
  }

  @worth = min(@worth, 2)
  @hint = solver.hint(@lexicon, letters)
  if @hint is none { @notice = :dead_end(undos_to_recover(@lexicon, @game)) }
}

fn undos_to_recover(lexicon: Lexicon, game: Game) -> Size {
  proved require can_empty(lexicon, game.dealt) and not can_empty(lexicon, game.letters())

  claim is_way_back(lexicon, game, result)

  last_chance = game.meals.find_last_where(meal => {
    solver.is_solvable(lexicon, meal.before.map(ant => ant.letter))
  })

  game.meals.size - (last_chance else panic("the starting ring can't be emptied"))
}
