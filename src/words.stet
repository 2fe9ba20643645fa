// The words that the game knows.

pub const shortest = 3
pub const longest = 8

pub type Word = List<u8> where shortest <= it.size <= longest

// Puzzles are built from the `familiar` words, and the player may use any that's `accepted`.
pub type Lexicon { pub readonly familiar: List<Word>, pub readonly accepted: Set<List<u8>> }
  claim @familiar.size > 0
  claim every word in @familiar { @accepted.has(word) }

// Each text has words with white space between them.
pub fn Lexicon.new(familiar_text: [u8], other_text: [u8]) -> Lexicon {
  claim every word: List<u8> {
    result.accepted.has(word)
      == (parse(familiar_text) + parse(other_text)).any(listed => listed == word)
  }

  familiar = parse(familiar_text)
  if familiar.is_empty() { panic("there are no words to build puzzles from") }

  Lexicon { familiar, accepted: set_of(familiar + parse(other_text)) }
}

pub fn Lexicon.familiar_only(self) -> Lexicon {
  Lexicon { familiar: @familiar, accepted: set_of(@familiar) }
}

pub fn Lexicon.accepts(self, letters: [u8]) -> Bool {
  shortest <= letters.size <= longest and @accepted.has(letters)
}

fn set_of(words: [Word]) -> Set<List<u8>> {
  claim every word: List<u8> { result.has(word) == words.any(listed => listed == word) }

  var set = Set<List<u8>>()
  for word in words { set.add(word) }
  set
}

fn parse(text: [u8]) -> List<Word> {
  text.words().map(word => Word.of(copy word) else panic("a listed word is too short or too long"))
}

const familiar_words: [u8] = embed "words/familiar.txt"
const other_words: [u8] = embed "words/other.txt"

pub fn built_in() -> Lexicon { Lexicon.new(familiar_words, other_words) }
