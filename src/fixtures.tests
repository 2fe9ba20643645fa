import ./words { Lexicon }

pub fn lexicon() -> Lexicon { Lexicon.new("cat dog ash", "cats") }
