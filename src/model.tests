// A slow, plain version of the game, written from README.md and NOTES.md. It shares no code with
// the real one, and says what the screen should show after each key.

pub const familiar = "ant pan tea"
pub const rare = "pant"

fn is_word(letters: [u8]) -> Bool {
  "{familiar} {rare}".words().any(word => word.bytes == letters)
}

// The positions of `size` ants, clockwise from `start`.
fn positions(ring: [u8], start: Int, size: Size) -> List<Int> {
  List.filled_by(size, step => (start + step) % ring.size)
}

fn word_at(ring: [u8], start: Int, size: Size) -> List<u8> {
  positions(ring, start, size).map(at => ring[at])
}

fn after_feeding(ring: [u8], start: Int, size: Size) -> List<u8> {
  leaving = positions(ring, start, size)
  List.filled_by(ring.size, at => at).filter(at => not leaving.has(at)).map(at => ring[at])
}

// The ring that each word would leave.
fn next_rings(ring: [u8]) -> List<List<u8>> {
  var rings = List<List<u8>>()
  for start in 0..ring.size {
    for size in 1..=min(ring.size, 4) {
      if is_word(word_at(ring, start, size)) { rings.push(after_feeding(ring, start, size)) }
    }
  }

  rings
}

pub fn can_win(ring: [u8]) -> Bool {
  ring.is_empty() or next_rings(ring).any(next => can_win(next))
}

fn capitals(letters: [u8]) -> Text { letters.upper_ascii().utf8_lossy() }

pub data Model {
  ring: List<u8>,
  level: Int = 1,
  bests: List<Int> = [0],      // for each level that's open
  cursor: Int? = none,         // while the list is open
  has_had_help: Bool = false,  // from an undo, a mark or the news of a dead end
  was_spelled: Bool = false,
  earlier: List<List<u8>> = [],  // the ring before each word that has left
  fed: List<Text> = [],
  typed: List<u8> = [],
  chosen: Int? = none,
  hint: (Int, Size)? = none,  // where it starts, and its size
  notice: Text? = none,
}

fn Model.copies(self) -> List<Int> {
  if not 1 <= @typed.size <= @ring.size { return [] }
  List.filled_by(@ring.size, at => at).filter(at => word_at(@ring, at, @typed.size) == @typed)
}

pub fn Model.retype(edit self, take typed: List<u8>) {
  (@chosen, @notice) = (none, none)
  @typed = if @ring.is_empty() { [] } else { typed }
}

pub fn Model.choose(edit self, step: Int) {
  copies = @copies()
  if copies.size < 2 { return }
  if @chosen is some(start) {
    at = copies.find(start) else panic("the chosen copy is gone")
    @chosen = copies[(at + step).floor_mod(copies.size)]
  } else {
    @chosen = copies.first_where(start => @hint == (start, @typed.size)) else copies[0]
  }
}

pub fn Model.enter(edit self) {
  (word, copies) = (copy @typed, @copies())
  if word.is_empty() { return }
  if word.size < 3 { return @refuse("A word needs at least 3 letters.") }
  if copies.is_empty() {
    return @refuse("Those letters don't read clockwise along the ring.")
  }

  if not is_word(word) { return @refuse("The ants don't know {capitals(word)}.") }
  if copies.size > 1 and @chosen is none { return @choose(1) }

  @earlier.push(@ring)
  @fed.push(capitals(word))
  (@ring, @hint) = (after_feeding(@ring, @chosen else copies[0], word.size), none)
  @retype([])
  if @ring.is_empty() {
    if @worth() > @bests[@level - 1] { @bests[@level - 1] = @worth() }
    @bests.grow_to(@level + 1, 0)
  }

  if not @ring.is_empty() and next_rings(@ring).is_empty() {
    hungry = @ring.size.with_noun("hungry ant", "hungry ants")
    @notice = "No words are left for {hungry}. Undo with Ctrl-U."
  }
}

fn Model.refuse(edit self, reason: Str) {
  @retype([])
  @notice = reason
}

pub fn Model.undo(edit self) {
  @ring = @earlier.pop() else return @refuse("There's nothing to undo.")
  _ = @fed.pop()
  (@hint, @has_had_help) = (none, true)
  @retype([])
}

pub fn Model.restart(edit self) {
  @undo()
  while not @earlier.is_empty() { @undo() }
}

// Any safe word will do as a hint, so this takes the one that the game offered, and checks it.
pub fn Model.ask_for_hint(edit self, offered: (Int, Size)?) {
  if @ring.is_empty() { return }
  @retype([])
  @has_had_help = true
  if not can_win(@ring) {
    var undos = 1
    while not can_win(@earlier[@earlier.size - undos]) { undos += 1 }
    count = undos.with_noun("word", "words")
    @notice = "This ring can't be emptied now. Undo {count} with Ctrl-U."
  } else if @hint is some((start, size)) {
    (@typed, @chosen, @was_spelled) = (word_at(@ring, start, size), start, true)
  } else {
    (start, size) = offered else panic("there was no hint")
    expect is_word(word_at(@ring, start, size)) and can_win(after_feeding(@ring, start, size))
    @hint = offered
  }
}

// Any ring that can be emptied will do, too.
pub fn Model.deal(edit self, dealt: [u8]) {
  @start(dealt, if @ring.is_empty() { @level + 1 } else { @level })
}

fn Model.start(edit self, dealt: [u8], level: Int) {
  expect not dealt.is_empty() and can_win(dealt)
  self = Model { ring: dealt, level, bests: @bests }
}

pub fn Model.move_cursor(edit self, to: Int) {
  if 1 <= to <= @bests.size { @cursor = to }
}

pub fn Model.play(edit self, level: Int, dealt: [u8]) {
  @cursor = none
  is_return = level == @level and not @ring.is_empty()
  if not is_return { @start(dealt, level) }
}

// The rows of a list that's too short to scroll.
pub fn Model.list(self) -> List<Text> {
  List.filled_by(@bests.size, at => {
    "{if @cursor == at + 1 { "> " } else { "" }}Level {at + 1}  {star_texts[@bests[at]]}"
  })
}

// The ants, as `read_marks` would read them.
pub fn Model.marks(self) -> Text {
  var marks = ""
  for at, letter in @ring {
    starts = @copies().filter(start => positions(@ring, start, @typed.size).has(at))
    marks += if starts.any(start => @chosen == start) {
      "<{Char(letter)}>"
    } else if not starts.is_empty() {
      "[{Char(letter)}]"
    } else if @hint is some((start, _)) and start == at {
      "\{{Char(letter)}}"
    } else {
      "({Char(letter)})"
    }
  }

  marks
}

fn Model.worth(self) -> Int {
  if @was_spelled { 1 } else if @has_had_help { 2 } else { 3 }
}

const star_texts = ["☆☆☆ 0 stars", "★☆☆ 1 star", "★★☆ 2 stars", "★★★ 3 stars"]

pub fn Model.stars(self) -> Text { star_texts[@worth()] }

pub fn Model.score(self) -> Text {
  dealt = @earlier.first()?.size else @ring.size
  "{dealt - @ring.size} of {dealt} fed"
}

pub fn Model.prompt(self) -> Text {
  if @ring.is_empty() { "Every ant is fed!" } else { "> {capitals(@typed)}_" }
}

pub fn Model.message(self) -> Text {
  if @notice is some(notice) { return notice }
  if @ring.is_empty() { return "Press Enter for the next ring." }
  if @chosen is some(start) {
    copies = @copies()
    if copies.size == 1 { return "Press Enter to feed them." }
    return "Which one leaves? This is {copies.count(other => other <= start)} of {copies.size}."
  }

  (start, size) = @hint else return "Type a word that reads clockwise."
  "Try {size} letters from \{{capitals([@ring[start]])}}. Press ? again for the word."
}

pub fn Model.key_help(self) -> Text {
  if @ring.is_empty() { return "Enter next ring  ^U undo  ^R restart" }
  if @chosen is not none and @copies().size > 1 { return "Tab ← → choose  Enter feed  Esc cancel" }
  "Enter feed  ? hint  ^U undo  ^R restart"
}
