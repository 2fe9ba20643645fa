// Samples of everyday English, which the game has to know. They weren't picked from the lists, so
// if one word here is missing, others like it probably are too.
import ./words

// The words that are the right size for the game, but that it doesn't know.
fn unknown(sample: [Str]) -> Text {
  lexicon = words.built_in()
  sample.filter(word => 3 <= word.size <= 8 and not lexicon.accepts(word)).join(" ")
}

const prose = """
  Although the forecast had promised sunshine, a steady drizzle greeted the visitors at the ferry
  terminal. Their luggage was soaked before anybody thought to unfurl an umbrella. The captain, a
  cheerful veteran with enormous eyebrows, politely ushered everyone aboard, and somehow produced
  biscuits and a thermos of lukewarm coffee from beneath the counter.

  The council debated its annual budget until midnight. Several members opposed the proposal,
  arguing that the library and the hospital deserved priority over a costly stadium. Critics accused
  the mayor of ignoring evidence, whereas her allies praised her courage and patience. Finally a
  slender majority approved a modest increase, despite protests outside the chamber.

  Preheat the oven, grease a shallow skillet, and sprinkle the spinach with parsley, vinegar and a
  teaspoon of mustard. Combine the mixture gently, simmer it briefly, and garnish each portion with
  toasted sesame. Leftover sausages freeze nicely, provided they are properly wrapped.

  Gravity keeps every planet in orbit, while magnetic forces deflect charged atoms toward the poles.
  Students measure velocity, density and pressure, compare their results, and publish whatever they
  discover. Curious children usually wonder whether distant galaxies contain oxygen, glaciers,
  volcanoes or perhaps even dolphins, penguins and giraffes like ours.

  Her nephew was clumsy but sincere, and utterly fearless. He rummaged through the cupboard, tiptoed
  upstairs in his pajamas, and startled his drowsy grandma, who shrieked, chuckled, and forgave him.
  """

test "the words of ordinary prose are known" {
  expect unknown(prose.lower_ascii().split_in(ascii_set(" \n,.")).list()) == ""
}

// These are so common that it's easy to assume that they're listed.
test "the words that hold sentences together are known" {
  common = """
    across against almost already although always among another anyone anything around because
    before behind beneath besides between beyond cannot could despite during either enough everyone
    except herself himself however indeed inside instead itself might myself neither nobody nothing
    nowhere outside perhaps rather several should someone therein though through toward unless
    whatever whenever whereas whether within without would yourself
    """

  expect unknown(common.words().list()) == ""
}

test "words that are seldom used, but that every reader knows, are known" {
  seldom = """
    balding baseless chitchat discus floodlit folktale malware mopeds origami peckish posies pronto
    squiggly stripy thither vexation wearier wreckage
    """

  expect unknown(seldom.words().list()) == ""
}

const nouns = """
  accident airport alphabet antelope apricot athlete balcony balloon bandage bargain battery bicycle
  blanket blossom bracelet bruise cabbage cabinet canyon carriage ceiling century chapter chimney
  compass concert costume cottage country crystal curtain cushion daughter dentist diamond dungeon
  elephant engineer falcon feather festival fortune fountain gadget garage goblin gorilla hamster
  harvest holiday husband journey kitchen knuckle lantern leopard lobster machine mammal message
  monster mystery napkin neighbor orchard ostrich package parcel passage pattern pelican picture
  pigment problem pumpkin pyramid quarter receipt reptile scholar shelter shoulder soldier sparrow
  sweater theater thimble tractor trumpet uniform vehicle village voyage walrus whisker witness
  """

// None of these doubles its last letter, or has an irregular past.
const verbs = """
  absorb achieve adjust amplify arrange attempt balance believe betray bundle button cancel capture
  collect comfort command confess confuse connect consult convert correct crouch crumble dazzle
  declare defend deliver destroy develop dismiss disturb embrace examine explain explode explore
  fidget flinch flutter fumble gallop glance glisten gobble hurdle imagine improve inspect inspire
  juggle justify kindle launch loosen mention mumble murmur neglect observe offend perform plunge
  ponder predict prepare pretend prevent pursue quarrel realize receive recite recover reflect refuse
  release replace request respect respond restore rustle satisfy scatter scratch shriek sparkle
  sprawl squeeze squint stretch stumble succeed suggest support survive swallow tremble vanish
  wobble wrestle
  """

fn ends_in_consonant_y(word: Str) -> Bool {
  word.ends_with("y") and not "aeiou".has(word[word.size - 2])
}

fn with_s(word: Str) -> Text {
  if ends_in_consonant_y(word) { return word.trim_suffix("y") + "ies" }
  if ["s", "x", "z", "ch", "sh"].any(end => word.ends_with(end)) { word + "es" } else { word + "s" }
}

fn with_ed(word: Str) -> Text {
  if ends_in_consonant_y(word) {
    word.trim_suffix("y") + "ied"
  } else {
    word.trim_suffix("e") + "ed"
  }
}

test "everyday nouns are known, with their plurals" {
  plurals = nouns.words().map(noun => with_s(noun))
  expect unknown(nouns.words().list()) == "" and unknown(plurals) == ""
}

test "everyday verbs are known, with their endings" {
  var forms = List<Text>()
  for verb in verbs.words() {
    forms.push(verb)
    forms.extend([with_s(verb), with_ed(verb), verb.trim_suffix("e") + "ing"])
  }

  expect unknown(forms) == ""
}

// Two words that a puzzle is built from often end up side by side.
const compounds = """
  armchair ashtray backbone backyard barnyard bathtub bedrock bedtime beeline birdbath bluebell
  bookworm campfire carpool catfish catnip cookbook cowbell cupcake daydream daylight dewdrop
  doghouse doormat doorstep dustpan earring eggshell farmland firewood fishnet flagship foghorn
  footpath goldfish hairpin handbag hedgehog hilltop homeland honeybee inkpot keyhole lapdog
  legroom mailbox meatball milkweed moonbeam nightcap peapod pigpen pigtail popcorn raincoat
  raindrop rosebud sailboat sandbox sawdust seashell seaweed shoelace skyline snowball starfish
  sunbeam sunlight teacake teatime tiptop toenail topsoil treetop wetland windmill woodland
  """

test "ordinary compounds are known, with their plurals" {
  uncounted = ["catnip", "legroom", "popcorn", "sawdust", "tiptop"]
  plurals = compounds.words().filter(word => not uncounted.has(word)).map(word => with_s(word))
  expect unknown(compounds.words().list()) == "" and unknown(plurals) == ""
}
