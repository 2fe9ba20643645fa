// The words that the game keeps out of its lists, and off the rings that it deals.
import ./ring { Span, spells }

const swear_words = """
  arse arsehole ass asshat asshole asswipe badass ballsack bastard batshit bellend bitch bloody
  blowjob bollock bollocks boner boob bugger bullcrap bullshit butthead butthole clit cock crap cum
  cunt dammit damn damnable damnably damnit dick dickhead dildo dipshit douche dumbass effing fanny
  fart fatass feck frigging fuck fuckwit goddam goddamn handjob hardass hell hooters horny jackass
  jackoff jerkoff jism jizz kickass knobhead minge nutsack pecker piss prick pussy schlong schmuck
  shag shat shit shite shitface shithead shithole shitload smartass tit tosser turd twat wank
  wiseass
  """

const slurs = """
  abo beaner bimbo bint chinaman chinamen chink coolie coon cretin cripple dago darkie darky dyke
  eskimo fag faggot floozy gimp gipsy golliwog gook greaser gringo gyp gypsy harlot homo honkey
  honky hooker hussy imbecile injun jap jew jigaboo kaffir kike kraut lesbo lezzie loony midget mong
  mongol mulatto negress negro negroid nigga nigger nutcase nutter octoroon paki pikey polack poof
  poofter quadroon queer raghead redneck redskin retard sambo shemale sissy skank slag slut spastic
  spaz spic spick spik squaw tard tranny welsh wench wetback whitey whore wog wop yid
  """

// These aren't swear words, but a hint shouldn't spell them for a child.
const explicit = """
  anus brothel condom erotic erotica fetish foreplay foreskin genital gonad incest libido molest
  orgasm orgy penile penis phallic phallus porn porno rape rapist scrotum semen testes testicle
  testis vagina vaginal vibrator voyeur vulva
  """

// An ending changes how these are spelled. Any other form of a word above has that word inside it.
const respelled = """
  arsing arsy crippling douching douchy fannies floozies gipsies honkies hornier horniest hornily
  hussies loonier loonies looniest orgies pussies raping sissies trannies whoring whorish
  """

const rude_words: List<List<u8>> =
  "{swear_words} {slurs} {explicit} {respelled}".bytes.words().map(word => copy word)

// None of them reads clockwise from any ant, not even inside a harmless word.
pub spec fn is_clean(letters: [u8]) -> Bool {
  every word in rude_words {
    every span: Span { not spells(letters, span, word) }
  }
}

pub fn has_rude_word(letters: [u8]) -> Bool {
  claim result == not is_clean(letters)

  rude_words.any(word => not ring.find(letters, word).is_empty())
}
