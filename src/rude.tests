import ./fixtures { left_by_hints }
import ./levels
import ./words

// These only look like a rude word with an ending.
const harmless = """
  bloodied bloodier bloodies bloodiest bloodily cocked cocker cockier cockiest cockily cocking cocky
  hellish japed japes japing monger mongers pricked pricking prickly rapier raps shaggier shaggiest
  shaggy shatter shatters spiced spices spicier spiciest spicily spicing spicy spiked spikes spikier
  spikiest spiking spiky tardier tardiest tardily tardy titter titters
  """

const endings: List<Str> = [
  "s", "es", "ed", "er", "ers", "est", "ing", "y", "ie", "ies", "ier", "iest", "ily", "ish", "ly",
]

// The word with each ending, by each rule of spelling, whether or not English has that form.
fn forms(word: Str) -> List<Text> {
  (most, last) = (word[..word.size - 1], word[word.size - 1..])
  var stems: List<Text> = [word, word + last]
  if last == "e" { stems.push(most) }
  if last == "y" { stems.push(most + "i") }

  var all: List<Text> = [word]
  for stem in stems { all.extend(endings.map(ending => stem + ending)) }
  all
}

fn rude_forms() -> List<Text> {
  all = "{swear_words} {slurs} {explicit}".words().list().flat_map(word => forms(word))
  all.filter(form => not harmless.words().has(form))
}

test "a rude word's forms are rude too" {
  rude = rude_forms()
  for word in "crap craps crapped crappy asses damning sissies whoring chinks".words() {
    expect rude.has(word)
  }
}

// The claims show that only accepted words are fed, hinted or needed to empty a ring, and that the
// familiar words are among them.
test "neither list has a slur, a swear word or an explicit word, in any form" {
  lexicon = words.built_in()
  expect rude_forms().filter(word => lexicon.accepts(word)).join(" ") == ""
}

test "words that are near the line stay" {
  lexicon = words.built_in()
  for word in "erection bondage stripper sod hun".words() { expect lexicon.accepts(word) }
}

test "harmless words stay, though they have a rude one inside" {
  lexicon = words.built_in()
  for word in "scrap scraps grass class assist hello shell dammed spicy title spoof".words() {
    expect lexicon.accepts(word)
  }
}

fn rude_forms_on(letters: [u8]) -> List<Text> {
  rude_forms().filter(word => word.size <= letters.size and (letters + letters).contains(word))
}

test "a seed that would deal a rude word deals another ring, which the hints empty" {
  set_time_limit(120s)
  lexicon = words.built_in()

  // These read SHIT, WHORE, COON, GRASS, and ASS across the top.
  (level, seed) = each((2, 1331), (9, 949), (4, 443), (2, 6), (7, 42))
  letters = levels.in_series(lexicon, seed, level, place: 0)
  expect rude_forms_on(letters).join(" ") == ""
  expect letters == levels.in_series(lexicon, seed, level, place: 0)
  expect left_by_hints(lexicon, letters).is_empty()
}

test "each rude word is found on a ring, wherever the ring's list ends" {
  for word in "{swear_words} {slurs} {explicit} {respelled}".words() {
    letters = "{word}x"
    for first in 0..letters.size { expect has_rude_word(letters[first..] + letters[..first]) }
  }

  expect has_rude_word("grass") and not has_rude_word("tihsx") and not has_rude_word("docatg")
}
