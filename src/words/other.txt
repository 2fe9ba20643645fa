abs ace act add ado ads aft age ago aha ahh aid ail aim air alb ale all alp alt amp and any app apt
arc are ark ask asp ate auk awe awl awn axe aye ays
baa bad bah bam ban bar bay beg bet bib bid big bit biz boa bob bod bog boo bop bot boy bra bro brr
bum bur but buy bye
cad cam caw cay cis cob cod cog col con coo cop cos cot cox coy coz cry cud cue cur cut
dab dad dam des did die dim din dis doc doe don dos dry dub dud due dug duh dun duo dye
ebb eek ego eke elk ell ems emu ens eon era ere erg err ers eta eve ewe eye
fab fad far fat fax fed fee fen few fey fez fib fie fir fit fix flu fob foe fop for fro fry
gab gag gal gap gar gas gay gee gel get gig gin gnu gob god goo got gun gut guy gym
had hag hah ham has haw hem hep her hew hex hey hid hie him hip his hit hmm hob hod hoe hot how hub
hue huh hum hun
ick icy ifs ilk ill imp inn ins ion ire irk ism its
jab jag jaw jay jib jig job jot jut
keg ken kid kin koi
lab lad lag lam lat lav law lax lay lea led lee lei let lib lie lin lit lob loo lop lot low lox lug
lux lye
mac mad man mar mas maw max may meh men met mew mic mid mil min mix mob mod mom moo mow mum
nab nag nah naw nay nee new nib nil nip nit nix nod nor not now nth nub nun
oaf odd ode off oft ohm oho ohs old ole oms one ooh ops opt orb orc ore our out ova owe own
pad pah pal pap par pas pat pay pec pee peg pep per pew phi pic pip ply pol poo pop pow pox pro pry
psi pub pug pun pus put
qua
rad rag rah ran rap raw ray rec ref reg rem rep res ret rev rho rid rig rim rip rob roc roe rot rub
rue rum rut rye
sac sad sag sat sax say sec see sen set sew sex she shh shy sic sim sin sir sis six ski sly sob sod
sol son sop sot sow soy spa spy sri sty sub sue sum sup
tab tad tam tar tat tau tax ted tee tel tet the tho thy tic tie til tis tog tom ton too tor tot tow
try tsk tug tun tut tux two
ugh ump ups urb urn use
vac vat veg vet vex via vie vim vow
wad wag wan war was way wed wee who why wit woe wok won woo wow wry
yak yap yas yay yea yen yep yer yes yet yew yin yip yon you yuk yum yup
zap zed zen zip zit

abed abet able ably abut aced aces ache achy acme acne acre acts adds aeon aero afar agar aged ages
agog ague ahem ahoy aide aids ails aims airs airy ajar akin alas alee alef ales alga alit ally alms
aloe alps also alto alum amen amid ammo amok amps anew anil anon ante anti ants aped apes apex apps
apse arcs area aria arid arks arms army arts arty ashy asks asps atom atop auks aunt aura auto avid
avow away awed awes awls awry axed axes axis axle axon ayes
baas babe baby bade bags bail bait bald bale balk balm bane bang bans barb bard bare bark barm bars
base bash bask bass bast bate bats bawd bawl bays beau beck beds been beep beer bees begs bene bent
berg berm best beta bets bevy bias bibs bide bids bier bile bilk bill bind bins bits blab blah bled
blew blip blob bloc blog blot blow blur boar boas bobs bode bods body bogs bold bole boll bolt bomb
bond bong bony boom boon boor boos bops bore born bort boss both bots bout bows boxy boys bozo brad
brae brag bran bras brat bray bred bree brew brie brig brim brio bros brow brut buck buds buff bugs
bulb bulk bull bump bums bung bunk buns bunt buoy burg burl burn burp burr burs bury bush busk bust
busy butt buys buzz byes byte
cabs cads cafe call calm came cams cans cant caps carb carp cars case cash cask cast cate cats caws
cays cede cell cent cess chad chap char chef chic chit chow chug chum ciao cite clad clan clef clod
clog clot cloy clue coax cobs coda code cods coed cogs coho coif coil coir coke cola cols colt coma
come comp conk cons cony cool coop coos coot cope cops copy core cork corm cost cote cots coup cove
cowl cows cozy crag cram craw cred crew crib croc crud crux cubs cuds cued cues cuff cull cult cups
curb curd cure curl curs curt cusp cuss cute cuts cyan cyst czar
dabs dace dads daft dais dale dame damp dams dang dank dare dark darn dash data daub days daze dead
deaf deal dean dear debt deck deed deem deep deft defy deli dell demo dens dent deny dews dewy dhow
dial dibs dice dido died dies diet digs dike dill dims ding dink dins dint dips dire dirk disc disk
diss diva dock docs dodo doer does doff doge dogs dole doll dolt dome done dong dons doom dope dork
dorm dory dose dote doth dots dour down doze drab drag dram drat draw dray dree drew drib drub drug
dual dubs duct dude duds duel dues duet duff duke dull duly dumb dump dung dunk duos dupe duty dyad
dyed dyer dyes dyne
each earl earn ears ease easy eats eave ebbs echo ecru eddy edge edgy edit eels egad eggs egos eked
ekes elks ells elms else emir emit emus ends envy eons epic eras ergo ergs erne errs erst eses espy
etas etch euro even ever eves evil ewer ewes exam exit expo eyed eyes
fact fade fads fail fain fair fake fall fame fane fang fans fare fast fate fats faun faux fawn faze
fear feat feds feel fees feet fell felt fend fens fess fest feta fete feud fiat fibs fief fife figs
file fill film find fine fink fins firm firs fist fits five fizz flab flak flan flap flat flaw flax
flay fled flee flew flex flip flit floe flog flop flow flub flue flux foal fobs foci foes fogs fogy
foil fold folk fond font fool fops ford fore form foul four fowl foxy frat fray free fret from fuel
full fume fund funk furl furs fury fuse fuss fuzz
gabs gaff gaga gags gain gait gala gale gall gals gamp gang gaol gape gaps garb gars gash gasp gave
gawk gaze gear geek geez gels gems gene gent germ gets gibe gigs gild gill gilt gins gird girl gist
give glad glee glen glib glob glum glut gnat gnaw gnus goad goal gobs gods goes golf gone gong good
goof goon goop gore gory gosh goth gout gown grab grad gram gran gray grew grey grid grim grip grit
grog grub gulf gull gulp gums gunk guns guru gush gust guts guys gyms gyro
hack haft hags hake hale half hall halo halt hams hang hard hark harm hart hash hasp hate hath hats
haul have hawk haws haze hazy head heal heap hear heck heed heel heft heir held helm help hemp hems
hens herd here hero hers hewn hews hick hide high hike hilt hind hint hips hire hiss hist hits hoar
hoax hobo hobs hock hods hoed hoes hogs hold holt holy hone honk hood hoof hoop hoot hops host hour
hove howl hows hubs hued hues huff huge hugs hula hulk hull hump hums hung hunk hunt hurl hurt hush
husk huts hymn hype
iamb ibex ibis iced ices icky icon idea ides idle idly idol iffy ilea ilks imam imps inch info inks
inky inns into ions iota iris irks isle itch item
jabs jack jade jags jail jamb jams jape jars jaws jays jazz jean jeep jeer jeez jell jerk jest jets
jibe jibs jigs jilt jinx jive jobs jock joey jogs join joke jolt jots jowl joys judo jugs jump junk
jury just jute juts
kart keel keen keep kegs kelp kens kept kerb keys khan kick kids kill kiln kilo kilt kind kink kiss
kith kits kiwi knee knew knit knob know
labs lack lade lads lady lags laid lain lair lama lame lams lank laps lard lase lash lass last late
lath laud lava laws lays laze lazy lead leak lean leas leek leer lees left legs leis lend lens lent
less lest lets levy liar lice lick lids lied lien lies lieu life lift like lilt lily limb limo limp
ling link lino lint lips lira lisp list lite live load loam loan lobe lobs loch loci lock lode loft
loge logo logs loin loll lone long look loom loon loop loos loot lope lops lord lore lorn lose loss
lost loth lots loud lour lout love lows luau luck luge lugs lull lump lung lunt lure lurk lush lust
lute lyes lynx lyre
mace macs made mage magi maid maim main make male mall mama mana mans many maps mark mars mart mash
mask mass mast mate math mats maul maws mayo maze mead mean meek meet mega meld meme memo mend menu
meow mere mesa mesh mess mete mewl mews mica mics mien mild mile mils mime mind mini mink minx mire
miso miss mite mitt moan moat mobs mock mode mods mojo mold molt moms monk mono mood moor moos moot
mope mops more morn most mote move mown mows much muck muds muff mugs mule mull mums murk muse mush
musk muss must mute mutt myna myth
naan nabs nags nape naps nard nary nave navy neap near neat neck need neon nerd ness nets news newt
next nibs nice nick nigh nine nips nits nock node nods none nook noon nope norm nosy noun nova nubs
nude nuke null numb nuns nuts
oafs oaks oars oast oath oats obey oboe odds odes odor ogee ogle ogre ohms oils oily oink okay okra
olde oleo olio omen omit once ones only onto onus onyx oops ooze oozy opal open opts opus orbs orca
orcs ores orts oryx orzo ouch ours oust outs ouzo oval over ovum owed owes owls owns oxen
pace pack pact pads paid pain pair pale pall pals pane pang pans pant papa paps pard pare pars part
pass past pate pats pave pawn paws pays peal pean peas peat peck pecs peed peek peep peer pees pegs
pelt pens pent peon perk perm pert peso pest pets pews phew pick pics pied pier pies pigs pike pile
pill ping pins pint pips pita pith pits pity play plea plod plop plot plow ploy plug plus pods poem
poet poke poky pole poll polo pols pomp pone pong pooh poor pope pops pore pork port pose posh post
posy pots pout pram pray prep prey prig prim prod prof prom prop pros prow pubs puce puck puff pugs
puke pull pulp puma pump punk puns punt puny pupa pups pure purl purr push puss puts putt pyre
quad quay quid quip quit quiz
rack racy raft rage rags raid rail raja rale ramp rams rand rang rank rant raps rapt rare rash rasp
rate rath rats rave rays raze real ream reap rear redo reds reef reek reel refs rein rely rend rent
reps revs rhea ribs rich rick rids rife riff rift rigs rile rill rime rims rind rink riot rips rise
risk rite rive roam roan roar robe robs rocs rode rods roes roil role romp rood rook room rosy rota
rote rots rout roux rove rows rubs ruby rude rued rues ruff rugs ruin rule rump rums rune rung runs
runt ruse rush rusk rust ruts ryes
sack sacs safe saga sago sags said sake sale same sane sang sank sans saps sard sari sash sass sate
save sawn saws says scab scam scan scar scat scow scud scum seam sear seas sect seek seem seen seep
seer sees self sell semi send sent sere serf seta sets sett sewn sews shad shah sham shed shew shim
shin shiv shod shoo shot show shun shut sick side sift sigh sign sild silk sill silo silt sims sine
sink sins sips sire sirs site sits size skew skid skim skin skip skis skit skua slab slam slap slat
slaw slay sled slew slid slim slip slit slob sloe slog slop slot slum slur smog smug smut snag snap
snip snit snob snot snub snug soak soar sobs sods sofa soft sold sole solo some sons soon soot sops
sora sore sort sots soul sown sows soya soys spam span spar spas spat spay spec sped spew spin spit
spiv spot spry spud spun spur stab stag stat stay stoa stop stow stub stud stun subs such suck suds
sued sues suet suit sulk sumo sump sums sung sunk suns sups sure surf swab swag swam swap swat sway
swig swum sync
tabs tack taco tact tads tael tags tain take talc talk tall tame tamp tams tang tank tans tape taps
tare tarn taro tarp tars task tats taus taut taxi teak teal tear teas teat tech teed teem teen tees
tell temp tend tens term tern test text than that thaw thee them then they thin this thou thru thud
thug thus tick tics tidy tied tier ties tiff tiki till tilt tine ting tink tins tint tiny tips tire
tiro toed toes toff tofu toga togs toil told toll tomb tome toms tone tong tons tony took tool toot
tope topi tops tore tori torn tors tort toss tote tots tour tout tows toys tram trek tret trig trim
trio trod trot troy true tsar tsks tuba tube tubs tuck tuft tugs tune tuns turf turn tusk tutu twas
twee twin twit twos tyke type typo tyre
ugly ulna unco undo unit unto upon urea urge urns used user uses
vail vain vale vamp vane vans vary vast vats veal veer veil vein vela vend vent verb vert very vest
veto vets vial vibe vice vied vies view vile vino viol visa vise vita void vole volt vote vows
wade wadi wads waft wage wags waif wail wait wake wand wane want ward ware warn warp wars wart wary
wash watt wavy waxy ways weak weal wean wear webs weds week weep weft weir weld well welt wend went
wept were wert wets wham what whee when whet whew whey whim whip whir whit whiz whoa whom whys wick
wide wife wigs wild wile will wilt wily wimp wine wink wins wipe wire wiry wise wisp wist with wits
woes woke woks wold womb wont woof woos wore work worn wort wove wows wrap wren writ
yaks yams yank yaps yare yawl yawn yeah yell yelp yens yeti yews yips yoga yogi yoke yore your yowl
yuan yuck yule yurt
zany zaps zeal zeds zero zest zeta zinc zine zing zips ziti zits zone zoom zoos

abase abash abate abbey abbot abets abhor abide abler abode abort about above abuse abuts abyss
ached aches acids acing acmes acres acrid acted actor acute adage adapt added adder adept adieu
admit adobe adopt adore adorn adult aegis affix afire afoot afoul after again agape agate agave
agent agile aging aglow agony agree ahead aided aides ailed aimed aired aisle alarm album alder
alert algae alias alibi alien align alike alive allay alley allot allow alloy aloes aloft aloha
alone along aloof aloud alpha altar alter altos alums amass amaze amber amble amend amino amiss
amity among amped ample amply amuse angel anger angle angry angst anime anion anise ankle annex
annoy annul anode antes antic antsy anvil aorta apace apart aphid aping apply apses aptly arbor
arced ardor areas arena argue arias arise armed armor aroma arose array arrow arson ascot ashen
ashes aside asked askew aspen assay asset aster atlas atoll atoms atone attic audio audit auger
aunts aural auras autos avail avast avert avian avoid avows await awake award aware awash awful
awing awoke axial axing axiom axles azure
baaed babes backs badge badly bagel baggy bails baits baize baked baker bakes baled baler bales
balks balls balms balmy balsa banal bands banes bangs banjo banks barbs bards bared barer bares
barge barks barns baron basal based baser bases basic basin basis basks baste batch bated bathe
baths baton batty bawdy bawls bayed bayou beads beady beaks beams beans bears beast beats beaus
beaut becks beefs beefy beeps beers beets befit began begat beget begin begot begun being belch
belie belle bells belly below belts bench bends beret bergs berms berth beryl beset betas bevel
bezel bible bided bides biers bigot biked biker bikes bilge bilks bills binds binge bingo biome
biota birds birth bison biter bites bitty blabs black blade blame bland blank blare blase blast
blaze bleak bleat bleed bleep blend bless blest blimp blind blink blips bliss blitz bloat blobs
block blocs blogs bloke blond blood blots blown blows blued bluer blues bluff blunt blurb blurs
blurt blush boars boast boats boded bodes boggy bogus boils boles bolls bolts bombs bonds boned
bones bongo bongs bonus booed books booms boons boors boost booth boots booze borax bored borer
bores borne bosom bossy botch bough bound bouts bowed bowel bower bowls boxed boxer boxes brace
brads brags braid brain brake brand brans brash brass brats brave bravo brawl brawn brays break
bream breed brews briar bribe bride brief bries brigs brims brine bring brink briny brisk broad
broil broke brood broth brown brows brunt brute bucks buddy budge buffs buggy bugle build built
bulbs bulge bulks bulky bulls bully bumps bumpy bunch bungs bunks bunny bunts buoys burgs burly
burns burnt burps burro burrs burst buses bushy busks busts butch butte butts buyer bytes
cabal cable cacao cache cacti caddy cadet cadre cafes caged cages cagey cairn caked cakes calls
calms calve cameo camps campy canal caned caner canes canny canoe canon cants caped caper capes
carat carbs cards cared carer cares cargo carol carps carry carts carve cased cases casks caste
casts catch cater catty cause caved caver caves cawed cease cedar ceded cedes cello cells cents
chafe chaff chain chalk champ chant chaos chaps chard chars chart chary chase chasm chats cheap
cheat check cheek cheep cheer chefs chess chews chewy chick chide chief child chili chill chime
chimp china chins chips chirp chits chive choir choke chomp chops chord chore chose chows chuck
chugs chums chunk churn chute cigar cinch circa cited cites civet civic civil clack claim clamp
clams clang clank clans claps clash clasp class claws clays clear cleat clefs cleft clerk click
cliff climb clime cling clink clips cloak clods clogs clone close cloth clots clout clove clown
cloys clubs cluck clued clues clump clung clunk coach coals coats cobra codas coded coder codes
coeds coils coins cokes colas colds colon color colts comas combo combs comes comet comfy comic
comma conch condo coned cones conga conic cooed cooks cools coops coots coped copes cords cored
cores corgi corks corms corns corny corps costs cotes couch cough could count coupe coups court
coven cover coves covet cowed cower cowls coxes coyer coyly crabs crack craft crags cramp crams
crank crash crass crate crave craws craze crazy creak credo creed creel creep crepe crept cress
crest crews cribs crick cried crier cries crime crimp croak crock crocs crone crony crook croon
crops cross croup crowd crows crude cruel cruet crush crypt cubed cubes cubic cubit cuffs cuing
culls cults cumin curbs curds cured cures curio curls curly curry curse curve curvy cushy cusps
cuter cycle cynic cysts czars
daddy daily dairy dales dally dames damps dandy dared dares darns darts dated dater dates datum
daubs daunt dawns dazed dazes deals dealt deans dears death debit debts debug debut decal decay
decks decor decoy decry deeds deems defer deice deign deity delay delis dells delta delve demon
demos demur denim dense dents depot depth derby desks deter devil dials diary diced dices dicey
didst diets digit dikes dills dilly dimes dimly dined diner dines dingo dings dingy dinky diode
direr dirge dirks dirty disco discs disks ditch ditto ditty divan divas dived diver dives divot
dizzy docks dodge dodgy dodos doers doffs dogma doily doing doled doles dolls dolly dolts domes
donor donut dooms doors doped dopes dopey dorks dorms dosed doses doted doter dotes dotty doubt
dough douse doves dowdy dowel dower downs downy dowry dowse dozed dozen dozer dozes drabs draft
drags drain drake drama drams drank drape drawl drawn draws drays dread dregs dress dried drier
dries drift drill drips drive droid droll drone drool droop drops dross drove drown drubs drugs
druid drums drunk dryad dryer dryly ducks ducts dudes duels duets dukes dulls dully dummy dumps
dumpy dunce dunes dunks duped dupes dusks dusky dusts dusty duvet dwarf dwell dwelt dying
eager earls early earns eased easel eases eaten eater eaves ebbed ebony eclat edged edges edict
edits eerie egged egret eider eight eject eking elate elbow elder elect elegy elfin elide elite
elope elude elven elves email embed ember emcee emirs emits emote empty enact ended endow enemy
enjoy ennui enrol ensue enter entry envoy epics epoch equal equip erase erect erode erred error
erupt essay ester ether ethic ethos euros evade event every evict evoke exact exalt exams excel
exert exile exist exits expel expos extol extra exude exult eying
fable faced faces facet facts faded fades fails faint fairs fairy faith faked faker fakes falls
false fancy fangs fared fares farms fasts fatal fates fatty fault fauna fauns favor fawns faxed
faxes fazed fazes fears feats feeds feels feign feint fells felon femur fends feral ferns ferry
fests fetal fetas fetch fetes fetid feuds fever fewer fiats fiber fibre fiefs fiend fiery fifes
fifth fifty fight filch filed files filet fills filly films filmy filth final finch finds fined
finer fines finks fired fires firms first fishy fists fives fixed fixes fizzy fjord flags flail
flair flake flaky flank flans flaps flare flash flask flats flaws flays fleas fleck flees fleet
flesh flick flier flies fling flint flips flirt flits flock floes flogs flood floor flops flora
floss flout flown flows flues fluff fluid fluke flume flung flunk flush flute flyer foals foams
foamy focal focus foggy foils foist folds folio folks folly fonts foods fools foray force fords
forge forgo forks forms forte forth forts forty forum fouls found fount fours fowls foxed foxes
foyer frail frame franc frank frats fraud frays freak freed freer frees fresh frets friar fried
fries frill frisk fritz frizz frock frogs frond front froth frown froze fuels fugue fully fumed
fumes funds fungi funks funky funny furls furry furze fused fuses fussy fuzzy
gable gaffe gaffs gaily gains gaits galas gales galls gamed gamer games gamey gamma gamut gangs
gaols gaped gapes gases gasps gassy gated gates gator gaudy gauge gaunt gauze gavel gawks gawky
gazed gazer gazes gears gecko geeks geese genes genie genre gents genus germs ghost ghoul giant
gibes giddy gifts gilds gills gilts girds girls girth gists given giver gives glade gland glare
gleam glean glees glens glide glint gloat globe globs gloom glory gloss glove glows glued glues
gluts glyph gnash gnats gnaws gnome goads goals goats godly going golds golem golfs golly goner
gongs gonna goods goody gooey goofs goofy goons gored gores gorge gorse gouge gourd gouts gowns
grabs grace grade grads graft grail grams grand grans grant graph grasp grate grave gravy grays
graze great grebe greed greet greys grids grief grill grime grimy grind grins gripe grips grist
grits groan groin groom grope gross group grout grove growl grown grows grubs gruel gruff grunt
guano guard guava guess guest guide guild guile guilt guise gulch gulfs gulls gully gulps gumbo
gummy guppy gurus gusto gusts gusty gutsy
habit hacks hafts haiku hails hairs hairy hakes halls halos halts halve hammy hands handy hangs
haply happy hardy hared harem hares harks harms harps harpy harry harsh harts hasps haste hasty
hatch hated hater hates hauls haunt haven havoc hawks hazed hazel hazes heads heady heals heaps
heard hears heath heats heave heavy heeds heels hefts hefty heirs heist helix hello helms helps
hemps hence henna herbs herds heron hertz hewed hexed hexes hicks hider hides highs hiked hiker
hikes hills hilly hilts hinds hinge hints hippo hired hires hitch hives hoard hoary hobby hobos
hocks hoist hokey holds holed holes holly homed homer homes homey honed hones honks honor hoods
hoofs hooks hoops hoots hoped hoper hopes horde horns hosed hoses hosts hotel hound hours hovel
hover howdy howls huffs huffy huger hulas hulks hulls human humid humor humph humps humus hunch
hunks hunts hurls hurry hurts husks husky hutch hydra hyena hymns hyped hyper hypes
icier icily icing icons ideal ideas idiom idiot idled idler idles idols idyll igloo ileum image
imams imbue impel imply inane inapt incur incus index inept inert infer ingot inked inker inlay
inlet inner input inset inter intro inure ionic iotas irate irked irons irony isles islet issue
itchy items ivies ivory
jacks jaded jades jails jambs japes jaunt jazzy jeans jeeps jeers jells jerks jerky jests jetty
jewel jibed jibes jiffy jilts jived jives jocks joeys joins joint joist joked joker jokes jolly
jolts joule joust jowls judge judos juicy julep jumbo jumps jumpy junks junta juror jutes
kales kaput karat karma karts kayak kazoo kebab keels keeps kelps kerbs keyed khaki khans kicks
kills kilns kilos kilts kinda kinds kings kinks kinky kiosk kites kitty kiwis knack knave knead
kneel knees knell knelt knife knits knobs knock knoll knots known knows koala kooky krill kudos
label labor laced laces lacks laded laden lades lager laird lairs laity lakes lamas lambs lamed
lamer lames lamps lance lands lanes lanky lapel lapse larch lards large largo larks larva laser
lasso lasts latch later lathe laths latte lauds laugh lavas lawns laxer layer lazed lazes leach
leads leafs leafy leaks leaky leans leant leaps leapt learn lease leash least leave ledge leech
leeks leers leery lefty legal leggy legit lemur lends leper levee level lever liars libel licks
liege liens lifer lifts liked liken likes lilac lilts limbs limed limes limit limos limps lined
linen liner lines lingo links lints lions lipid lisps lists liter lithe litre lived liven liver
lives livid llama loads loafs loamy loans loath lobby lobes local lochs locks locus lodes lodge
lofts lofty logic login logos loins lolls loner longs looks looms loons loops loopy loose loots
loped lopes lords lorry loser loses lotus louse lousy louts loved lover loves lowed lower lowly
loyal lucid lucky lucre lulls lumen lumps lumpy lunar lunge lungs lupin lurch lured lures lurid
lurks lusts lusty lutes lying lymph lyres lyric
macaw maces macho macro madam madly mafia mages magic magma maids mails maims mains maize major
maker makes males malls malts malty mamas mamba mambo maned manes manga mange mangy mania manic
manly manna manor manse mares marks marry marsh marts masks mason masts match mated mater mates
matey maths matte mauls mauve maxim maybe mayor mazes meads meals mealy means meant meats meaty
medal media medic meets melds melee melts memes memos mends menus meows mercy merge merit merry
mesas messy metal meted meter metes metre metro mewed mewls micro midge midst might miles milks
milky mills mimed mimeo mimes mimic mince minds mined miner mines minim minis minks minor mints
minty minus mired mires mirth miser mists misty miter mites mitts mixed mixer mixes moans moats
mocha mocks modal model modem modes mogul moist molar molds moldy moles molts mommy money monks
month mooch moods moody mooed moons moors moose moped mopes moral moray morel mores moron morph
mossy motel motes moths motif motor motto mould mound mount mourn mousy mouth moved mover moves
movie mowed mower mucks mucky mucus muddy muffs muggy mulch mules mulls mummy munch mural murky
mused muses mushy music musks musky musty muted muter mutes mutts myrrh myths
nacho nadir nails naive naked named names nanny napes nasal nasty natal natty naval navel naves
nears neath necks needs needy neons nerds nerdy nerve nervy nests never newer newly newts nicer
niche nicks niece nifty nines ninja ninth nippy noble nobly nodal nodes noise noisy nomad nonce
nooks noons noose norms north nosed noses nosey notch noted noter notes nouns novas novel nudes
nudge nuked nukes numbs nurse nutty nylon nymph
oaken oared oases oasis oasts oaten oater oaths obese obeys oboes occur ochre octal octet odder
oddly odors odour offal offer often ogled ogler ogles ogres oiled oiler oinks okays okras olden
older oldie omega omens omits onset oomph oozed oozes opals opens opera opine opted optic orbit
order organ oriel osier other ought ounce ousts outdo outer ovals ovary ovens overt ovine ovoid
owing owned owner oxide ozone
paced pacer paces packs pacts paddy padre paean pagan paged pager pages pails pains pairs paled
paler pales palls palms palsy panda paned panel panes pangs panic pansy pants papal papas parch
pared pares parka parks parry parse parts passe paste pasts pasty patch pated pater pates paths
patio patsy patty pause paved paves pawed pawns payee payer peace peaks peaky peals pears peats
peaty pecks pedal peeks peels peeps peers peeve pelts penal pence penny peons peony peppy perch
peril perks perky perms pesky pesos pesto pests petty phase phial phone phony photo picks picky
piece piers piety piggy pikes pilaf piled piles pills pilot pinch pined pines piney pings pinks
pinky pinto pints pious piped piper pipes pique pitas pitch piths pithy piton pivot pixel pixie
pizza place plaid plain plait plane plank plans plays plaza plead pleas pleat plied plier plies
plods plops plots plows ploys pluck plugs plumb plume plump plums plunk plush poach podia poems
poets point poise poked poker pokes polar poled poles polio polka polls polos polyp ponds pooch
pools popes poppy porch pored pores porks porky ports posed poser poses posse posts potty pouch
pound pours pouts power prams prank prate prawn prays preen preps press preys price pride pried
pries prigs prime primo primp print prior prise prism privy prize probe prods profs promo proms
prone prong proof props prose prosy proud prove prowl prows proxy prude prune psalm pubic pucks
pudgy puffs puffy puked pukes pulls pulps pulpy pulse pumas pumps punch punks punts pupae pupas
pupil puppy puree purer purge purls purrs purse pushy putts putty pylon pyres
quack quads quaff quail quake quark quart quash quasi quays quell query quest queue quick quiet
quill quilt quips quirk quite quits quota quote quoth
rabbi rabid raced racer races racks radar radii radio rafts raged rages raids rails rains rainy
raise rajah rajas raked rakes rally ramps ranch range rangy ranks rants rapid rarer rasps raspy
rated rater rates ratio ratty raved ravel raver raves rawer rayon razed razes razor reach react
reads ready realm reals reams reaps rearm rears rebar rebel rebus rebut recap recur recut redid
redly reeds reedy reefs reeks reels refer refit regal rehab reign reins relax relay relic relit
remit remix renal rends renew rents repay repel reply reran rerun resat reset resin resit rests
retie retro retry reuse revel revue rheas rhino rhyme riced ricer rices ricks rider rides ridge
ridgy riffs rifle rifts right rigid rigor riled riles rills rimes rinds rings rinks rinse riots
ripen riper risen riser rises risks risky rites ritzy rival rived rives rivet roach roads roams
roans roars robed robes robot rocks rocky rodeo rogue roils roles rolls romps roofs rooks rooms
roomy roost roots roped roper ropes ropey roses rotas rotor rouge rough round rouse route routs
roved rover roves rowan rowdy rowed rower royal ruble ruddy ruder ruffs rugby ruing ruins ruled
ruler rules rumba rummy rumor rumps runes rungs runic runny runts rupee rural ruses rusks rusts
rusty
saber sable sabre sacks sadly safer safes sagas sager sages sails saint sakes sales sally salon
salsa salts salty salve salvo samba sands sandy saner sappy saris sassy sated sates satin satyr
saucy sauna saute saved saver saves savor savoy savvy sawed saxes scabs scald scale scalp scaly
scamp scams scans scant scare scarf scars scary scene scent scion scoff scold scoot scope score
scorn scour scout scowl scows scram scrap scree screw scrod scrub scrum scuba scuds scuff scums
seals seams seamy sears seats sects sedan seder sedge seeds seedy seeks seems seeps seers seize
sells semis sends sense sepal sepia serfs serge serif serum serve setup seven sever sewed sewer
shack shade shady shaft shake shaky shale shall shalt shame shams shank shape shard shark sharp
shave shawl sheaf shear sheds sheen sheer sheet sheik shelf shied shier shies shift shill shims
shins shiny ships shire shirk shirt shoal shock shoed shoes shone shook shoos shoot shops shorn
short shots shout shove shown shows showy shred shrew shrub shrug shuck shuns shunt shush shuts
shyly sided sides sidle siege sieve sifts sighs sight sigma signs silks silky sills silly silos
silts silty since sines sinew singe sings sinks sinus sired siren sires sitar sited sites sixth
sixty sized sizes skate skein skews skids skied skier skies skiff skill skimp skims skins skips
skirt skits skulk skull skunk slabs slack slain slake slams slang slant slaps slash slate slats
slave slaws slays sleds sleek sleep sleet slept slick slide slier slily slime slims slimy sling
slink slips slits slobs sloes slogs sloop slope slops slosh sloth slots slows slugs slump slums
slung slunk slurp slurs slush slyly smack small smart smash smear smell smelt smirk smite smith
smock smogs smoke smoky smote snags snaky snaps snare snarl sneak sneer snide sniff snipe snips
snobs snoop snore snort snout snows snowy snubs snuck snuff soaks soaps soapy soars sober socks
sodas sofas soggy soils solar soled soles solid solos solve sonar songs sonic sonny sooth sooty
soppy sorer sores sorry sorta sorts souls sound soups soupy sours souse south sowed sower space
spade spank spans spare spark spars spasm spate spats spawn speak spear speck specs speed spell
spelt spend spent sperm spews spicy spied spiel spies spike spiky spill spilt spine spins spiny
spire spite spits splat splay split spoil spoke spoof spook spool spoor spore sport spots spout
sprat spray spree sprig spuds spume spurn spurs spurt squab squad squat squib squid stabs stack
staff stage stags staid stain stair stake stale stalk stall stand stank stare stark stars start
stash state stats stave stays stead steak steal steed steel steep steer stein stela stele stems
stent steps stern stews sties stile still stilt sting stink stint stirs stoat stock stoic stoke
stole stomp stony stood stool stoop stops store stork story stout stows strap stray strep strew
strip strop strum strut stubs stuck studs study stuff stump stung stunk stuns stunt style suave
sucks suede suing suite suits sulks sulky sully sumps sunny sunup super surer surfs surge surly
sushi swabs swain swami swamp swang swank swans swaps sward swath swats sways swear sweat sweep
swell swept swift swigs swill swims swine swing swipe swirl swish swoon swoop sword swore sworn
swung sylph syncs synod
tabby taboo tacit tacks tacky tacos taffy tails taint taken taker takes tales talks tally talon
tamed tamer tames tamps tango tangs tangy tanks taped taper tapes tapir tardy tared tares tarns
taros tarot tarps tarry tarts tased tasks tasty tatty taunt taupe tawny taxed taxes taxis teach
teaks teals teams tears teary tease teats techs teddy teems teens teeny teeth tells telly tempo
temps tempt tends tenet tenon tenor tense tenth tents tepee tepid terms terns terra terse tests
testy tetra texts thane thank thaws theft their theme there these theta thick thief thigh thine
thing think thins third thong thorn those three threw throb throe throw thrum thuds thugs thumb
thump thyme tiara tibia ticks tidal tided tides tiers tiffs tight tilde tiled tiles tills tilts
timed timer times timid tined tines tinge tings tinny tints tipsy tired tires titan tithe title
toads today toddy toffs tofus togas toils token tolls tombs tomes tonal toned toner tones tongs
tonic tonne tools tooth toots topaz topic torch torso torte torts torus total toted totem totes
touch tough tours touts towed towns toxic toxin toyed trace track tract trade trait tramp trams
trans traps trash trawl trays tread trees treks trend tress triad trial tribe trice trick tried
tries trike trill trims trine trios tripe trips trite troll troop trope trots trout trove truce
truck truer truly trump trunk truss trust truth tsars tubas tubby tuber tubes tucks tufts tulle
tummy tumor tunas tuned tuner tunes tunic turbo turfs turns tusks tutor tutus tuxes twain twang
tweak tweed tween tweet twerp twice twigs twill twine twins twirl twist twits twixt tying tykes
typed types typos tyres
udder ulcer ultra umber umbra unapt unarm unary unbar uncap uncle uncut under undid undue unfed
unfit unify union unite units unity unlit unmet unpin unset untie until unwed unzip upend upper
upset urban urged urges urine usage users usher using usual usurp utter
vague vales valet valid valor value valve vamps vanes vapid vapor vases vault veals veers vegan
veils veins venal vends venom vents venue verbs verge verse verve vests vexed vexes vials vibes
vicar vices video views vigil vigor viler villa vined vines vinyl viola viols viper viral virus
visas vises visit visor vista vital vivid vixen vocal vodka vogue voice voids voila voles volts
vomit voted voter votes vouch vowed vowel vying
wacky waded wader wades wafer wafts waged wager wages waifs wails waist waits waive waked waken
wakes walks walls waltz wands waned wanes wanly wanna wants wards wares warms warns warps warts
warty washy wasps waste watch watts waved waver waves waxed waxen waxes weals weans wears weary
weave wedge weeds weedy weeks weeps weepy weigh weird weirs welds wells welts wends whack wharf
whelk where whets wheys which whiff while whims whine whiny whips whirl whirs whist white whits
whole whoop whorl whose wicks widen wider widow width wield wight wiles wills wilts wimps wimpy
wince winch winds windy wined wines wings winks wiped wiper wipes wired wires wiser wisps wispy
witch witty wives woken wolfs woman women wonky woods woody wooed wooer woofs wools wooly woozy
words wordy works world worms wormy worry worse worst worth would wound woven wowed wrack wraps
wrath wreak wreck wrens wrest wrier wring wrist write writs wrong wrote wrung wryly
yacht yanks yards yarns yawls yawns yearn years yeast yells yelps yeses yetis yield yodel yogas
yogis yoked yokes yolks young yours youth yowls yucca yucky yummy yurts
zeals zebra zeros zests zesty zetas zilch zincs zings zippy zonal zoned zones zooms

abased abases abated abates abbeys abbots abhors abided abides ablest abodes aborts absent abused
abuses accept access aching acorns across acting action active actors actual adages adapts adders
adding admire admits adopts adored adores adorns adults advise affect afraid agates agaves agents
agreed agrees aiding ailing aiming airier airing aisles alarms albums alders alerts alibis aliens
aligns allays alleys allied allies allots allows alloys almond almost altars alters always amazed
amazes ambers ambled ambles amends aminos amount amping amused amuses anchor angels angers angled
angles animal animes anions anises ankles annoys annual annuls anodes answer antics anvils anyway
aortas aphids appear apples aprons arbors arched arches arcing ardors arenas argued argues arises
arming armors aromas around arrays arrest arrive arrows arsons artist ascots ashore asking asleep
aspect aspens assays assert assets assist assume assure asters atolls atoned atones attach attack
attend attics audios audits augers author autumn avails avenue averts avoids avowed awaits awaked
awakes awards axioms
baaing babies backed bacons badger badges bagels bagged bailed baited bakers baking balder baling
balked balled balsas banana banded banged banjos banked banker banned banner barest barged barges
baring barked barley barons barred barrel basest bashed bashes basils basing basins basked basket
basted bastes bathed bathes batons batted batter battle bawled baying bayous beacon beaded beamed
beards beasts beaver became become bedded beeped beetle befits before begets begged begins behave
behind belied belies belles belong belted berets berths beryls besets beside better bevels beyond
bezels biased biases bibles biding bigger bikers biking bilked billed binary binged binges bingos
biomes births biting bitter blades blamed blames blanks blared blares blasts blazed blazes bleats
bleeds bleeps blends blimps blinds blinks bloats blocks blokes blonds bloods blooms bluest bluffs
blunts blurbs blurts boards boasts boated bobbed bodies boding boiled bolder bolted bombed bonded
bongos boning bonnet booing booked boomed boosts booted booths bopped border borers boring borrow
bossed bosses bother bottle bottom boughs bounce bounds bowels bowers bowing bowled boxers boxing
braced braces braids brains braked brakes branch brands braved braver braves brawls brayed breads
breaks breams breeds breeze brewed briars bribed bribes bricks brides bridge briefs bright brines
brings brinks broils broken broods brooks brooms broths browns browse brutes bubble bucked bucket
budded budged budges buffed buffer bugged bugles builds bulged bulges bulked bummed bumped bundle
bunked bunted buoyed buried buries burned burped burros bursts bushes busied busier busies busked
busted butted butter buttes button buyers buying buzzed buzzes
cabals cabins cabled cables cacaos cached caches cadets cadres caging cairns caking called caller
calmed calmer calves camels cameos camera camped canals cancer candid candle caning canned cannot
canoes canons canopy canvas capers capped carats carded career carers caress cargos caring carols
carped carpet carrot carted carton carved carves cashed cashes casing castes castle casual caters
cattle caught caused causes caving cawing ceased ceases cedars ceding cellar cellos center cereal
chafed chafes chains chairs chalks champs chance change chants charge charms charts chased chases
chasms cheats checks cheeks cheeps cheers cheese cherry chests chewed chicks chided chides chiefs
chilis chills chimed chimes chimps chinas chirps chives choice choirs choked chokes chomps choose
chords chores chorus chosen chucks chunks church churns chutes ciders cigars cinema circle circus
cities citing civets claims clamps clangs clanks clasps clause clawed cleans clears cleats clefts
clerks clever clicks client cliffs climbs climes clings clinks cloaks clocks cloned clones closed
closer closes closet cloths clouds clouts clover cloves clowns cloyed clucks cluing clumps coasts
coated coaxed coaxes cobras cocoas coders coding coffee coiled coined colder collar colons colony
colors column combed combos comets comics coming commas common comply condos congas conned convey
cooing cooked cookie cooled cooler copied copies coping copped corals corgis coring corked corner
costly cotton coughs counts coupes course courts cousin covens covers covets cowers cowing coyest
cozier cracks cradle crafts cramps craned cranes cranks crated crater crates craved craves crawls
crayon crazes creaks creams creamy create credit credos creeds creeks creels creeps crepes crests
crimes crimps crisps crispy croaks crones crooks croons crowds crowed crowns cruder cruets crumbs
crusts crusty crying crypts cubing cubits cuddle cuffed culled cupped curbed curing curios curled
cursed curses curved curves cussed cusses custom cutest cycled cycles cynics
dabbed dammed damped damper danced dancer dances danger dangle daring darker darned darted dashed
dashes dating daubed daunts dawned dazing deadly deafer dealer dearer deaths debate debits debugs
debuts decals decays decide decked decode decors decoys deemed deeper defeat defers defied defies
define defter degree deigns delays delete deltas delved delves demand demons demurs denied denies
denims denser dental dented depart depend deploy depots depths derive desert design desire detail
detect deters detest device devils devour dialed dicing dieted differ digits dimmed dimmer diners
dinged dingos dining dinned dinner diodes dipped direct direst dirges discos dished dishes divans
divers divide divine diving divots docked doctor dodged dodges doffed dogged dogmas doling dollar
domain donkey donned donors donuts doomed doping dosing doting dotted double doubts doughs doused
douses dowels downed dowsed dowses dozens dozing drafts dragon drains drakes dramas draped drapes
drawls dreads dreams driers driest drifts drills drinks driver drives droids droned drones drools
droops droves drowns druids drunks dryads dryers drying dubbed ducked dueled dulled duller dumber
dumped dunces dunked duping during dusted duties duvets dwarfs dwells dyeing
eagles earned earths earthy easels easier easily easing eaters eating ebbing echoed echoes eddies
edging edible edicts edited editor effect effort egging egrets eiders eights eighty either ejects
elated elates elbows elders elects eleven elided elides elites eloped elopes eluded eludes emails
embeds embers emcees emoted emotes empire enable enacts ending endows endure engage engine enjoys
enough enrols ensued ensues ensure enters entire entity envied envies envoys epochs equals equips
erased erases erects eroded erodes erring errors erupts escape essays estate esters etched etches
ethers ethics evaded evades events evicts evoked evokes exacts exalts exceed excels except excess
excite exerts exiled exiles exists exited expand expect expels expert extend extent extols extras
exuded exudes exults eyeing
fables fabric facets facing factor fading failed faints fairer fairly faiths fakers faking fallen
family famous fanned faring farmed farmer fasted fasten faster father fatter faults favors fawned
faxing fazing feared feasts feeble feigns feints felled fellow felons female femurs fenced fences
fended feuded fevers fibbed fibers fibres fields fiends fierce fifths fights figure filets filing
filled filmed filter finals finest finger fining finish finite firing firmed firmer fished fishes
fitted fitter fixing fizzed fizzes fjords flails flairs flaked flakes flamed flames flanks flared
flares flasks flayed flecks fleets flexed flexes flicks fliers flings flints flirts floats flocks
floods floors floral flours flouts flowed flower fluffs fluffy fluids flukes flumes flunks flutes
flyers flying foamed fogged foiled foists folded folder folios follow fonder fooled forays forbid
forced forces forded forest forged forges forget forgot forked formal format formed former fortes
forums fouled fouler founds founts foxing foyers framed frames francs frauds frayed freaks freely
freest friars friend frills frisks frocks fronds fronts frosts frosty froths frowns frozen fruits
frying fudged fudges fueled fugues fuller fuming funded furies furled fusing fussed fusses future
gabbed gables gaffes gagged gained galled gamers gaming gammas gamuts gaping garden garlic gashed
gashes gasped gather gating gators gauged gauges gauzes gavels gawked gazing geared geckos gelled
genies genius genres gentle gently ghosts ghouls giants gifted giggle gilded ginger girded girths
givers giving glades glands glared glares glazed glazes gleams gleans glided glides glints gloats
global globes glooms gloomy gloves glowed gluing glyphs gnawed gnomes goaded golden golems golfed
goners goofed gorged gorges goring gotten gouged gouges gourds graced graces graded grades grafts
grails grains grants grapes graphs grasps grassy grated grates graves grayer grazed grazes greats
grebes greedy greens greets griefs grieve grills grimes grinds griped gripes groans groins grooms
groped gropes groups grouts groves growls grunts guards guavas guests guided guides guilds guilty
guises guitar gulped gumbos gummed gunned gushed gushes gusted gutted
habits hacked haikus hailed halted halved halves hammer handed handle hanged hanger happen harbor
harder harems haring harked harmed harped hashed hashes hasten haters hating hauled haunts havens
having hawked hazels hazier hazing headed header healed health heaped hearts hearty heated heater
heaths heaved heaven heaves hedged hedges heeded heeled hefted height heists hellos helmet helped
helper hemmed herded hermit heroes herons hewing hexing hidden hiding higher hikers hiking hinged
hinges hinted hipper hippos hiring hissed hisses hoards hoaxed hoaxes hoeing hogged hoists holder
holier holing hollow homers homing honest honeys honing honked honors hooded hooked hooted hooves
hoping hopped hordes hornet horses hosing hosted hotels hotter hounds housed houses hovels hovers
howled huffed hugest hugged hulled humans humble hummed humors hunger hungry hunted hunter hurled
hushed hushes husked hydras hyenas hyping
iciest icings ideals idioms idiots idlers idlest idling idylls igloos ignore images imbued imbues
impart impels import impose inched inches income incurs indeed infers infest inform ingots injure
inking inlays inlets inputs insane insect insert insets inside insist insult insure intact intend
intent inters intone intros inured inures invent invest invite invoke irises irking ironed island
islets issued issues itched itches itself
jabbed jacked jacket jailed jammed jarred jeered jelled jerked jested jetted jewels jibing jigged
jilted jinxed jinxes jiving jogged joined joints joists jokers joking jolted jotted joules jousts
judged judges juiced juices juleps jumbos jumped jungle junked juntas juries jurors jutted
karats kayaks kazoos kebabs keeled keener keeper kernel kettle keying kicked kidded killed kinder
kindly kinked kiosks kissed kisses kitten knacks knaves kneads kneels knells knives knocks knolls
koalas
labels labors lacing lacked ladder ladies lading ladled ladles lagers lagged lairds lament lamest
laming lanced lances landed lapels lapped lapsed lapses larded larger lasers lashed lashes lasses
lassos lasted lately latest lathes latter lattes lauded laughs lawful lawyer laxest layers laying
lazier lazing leader leafed leaked leaned leaner leaped learns learnt leased leases leaves ledges
leered legacy legend legion lemons lemurs length lenses lepers lessen lesson letter levees levels
levers levied levies libels licked lieges lifers lifted lights likely likens liking lilacs lilies
lilted limits limped linear linens liners linger lining linked lisped listed listen liters litres
litter little lively livens livers living lizard llamas loaded loafed loaned loaves lobbed locals
locate locked lodged lodges logged logics logins lolled lonely loners longed longer looked loomed
looped loosed looser looses looted loping lopped lorded losers losing losses louder lovely lovers
loving lowers lowest lowing lugged lulled lumped lunged lunges lupins luring lurked lusher lusted
lynxes lyrics
macaws macros madams madder magics magmas magnet mailed maimed mainly majors makers making malted
mambas mambos manage mangos manias manned manner manors manses mantle manual maples mapped marble
marine marked marker market marred mashed mashes masked masons massed masses master mating matted
matter mature mauled mayors meadow meaner medals medics medium meeker melded melees mellow melons
melted member memory mended mental mentor meowed merely merged merges merits meshed meshes messed
messes metals meters method meting metres metros mewing mewled middle midges mighty milder milked
milled mimics miming minced minces minded miners mingle minims mining minors minted minute miring
mirror misers missed misses misted miters mitten mixers mixing moaned mobbed mochas mocked models
modems modern modest modify module moguls molars molded molted moment moneys monkey months mooing
mooned moored moping mopped morals morays morels morons morphs mortal mosses mostly motels mother
motifs motors mottos moulds mounds mounts mourns mouths movers movies moving mowers mowing mucked
muffed muffin mugged mulled murals museum mushed mushes musing mussed musses mutest muting mutter
nabbed nachos nadirs nagged nailed naming napped narrow nation native nature navels navies nearby
neared nearer nearly neater neatly nectar needed needle nerves nested nestle netted newest nibble
nicely nicest niches nicked nieces nights ninety ninjas ninths nipped nobles nobody nodded noises
nomads noodle nooses normal nosing notice notify noting notion novels nudged nudges nuking numbed
number nursed nurses nylons nymphs
oaters obeyed object obtain occurs oceans ochres octets oddest odours offers office oglers ogling
oilers oilier oiling oinked okayed oldest olives omegas onions onsets oozing opened opener operas
opined opines opting option orange orbits orders organs oriels orient origin ornate osiers others
otters ounces ousted output owners owning oxides oyster ozones
pacers pacing packed packet padded padres paeans pagans pagers paging pained paints paired palace
palest paling palmed pandas panels panics panned panted pantry papers parade parent paring parkas
parked parrot parsed parses parted passed passes pastas pasted pastes pastor pastry patent patios
patron patted paused pauses paving pawing pawned payees payers paying peaces peaked pealed peanut
pearls pebble pecans pecked pedals peeked peeled peeped peered peeved peeves pegged pelted pencil
penned people pepper perils period perked permit person pestos petals petted phased phases phials
phoned phones photos phrase pianos picked pickle picnic pieced pieces pigeon pilafs piling pillow
pilots pinged pining pinker pinned pintos pipers piping piqued piques pirate pitied pities pitons
pitted pivots pixels pixies pizzas placed places plaids plains plaits planed planes planet planks
plants plated plates played player plazas pleads please pleats pliers plowed plucks plumbs plumes
plumps plunks plying pocket points poised poises poison pokers poking policy poling polish polite
polkas polled pollen polyps ponies pooled poorer popped poring ported posers posing posses posted
poster potato potion potted pounce pounds poured pouted powder powers praise prance pranks prated
prates prawns prayed preach preens prefix pretty preyed priced prices prided prides priest primed
primes primps prince prints priors prised prises prisms prison prized prizes probed probes promos
prompt prongs proofs proper proses proved proves prowls pruned prunes prying psalms public puddle
puffed puking pulled pulped pulsed pulses pumped punted pupils pureed purees purest purged purges
purled purple purred pursed purses pushed pushes putted puzzle pylons
quacks quaffs quails quaked quakes quarks quarts queens quells quests queued queues quills quilts
quirks quotas quoted quotes
rabbis rabbit racers racing racked radars radios radius rafted rafter raging raided railed rained
raised raises raisin rajahs raking rammed ramped rancid random ranged ranger ranges ranked ranted
rapids rapped rarely rarest rashes rasped raters rather rating ratios ratted rattle ravels ravens
raving rawest rayons razing razors reacts reader really realms reamed reaped reared reason rebels
rebuts recaps recent recipe record recurs redder redoes reduce reeked reeled refers refits regard
region reigns reined reject relate relays relics relied relies relish remain remind remits remote
remove rename render renews rental rented repair repays repeat repels report reruns rescue resent
resets resign resins resist resold resort rested result resume retain retire retold retort retros
return reused reuses reveal revels revere review revise revues revved reward rewind rhinos rhymed
rhymes ribbed ribbon richer riddle riders ridges riding rifled rifles rigged rights riling rimmed
rinsed rinses rioted ripens ripest ripped risers rising risked rivals rivers rivets roamed roared
roasts robbed robing robins robots robust rocked rocket rodeos rogues roiled rolled romped roofed
roomed roosts rooted roping rosier rotors rotted rotten rouges rounds roused rouses routed routes
rovers roving rowans rowers rowing royals rubbed rubber rubies rubles rudest ruined rulers ruling
rumbas rumors runner rupees rushed rushes rusted rustic
sabers sables sabres sacked sacred sadder saddle safely safest safety sagged sailed sailor saints
salads salmon salons salsas salted salute salved salves salvos sambas sample sandal sanded sanest
sanity sapped sashes sassed sasses sating satins satyrs sauced saucer sauces saunas sauted sautes
savers saving savors sawing saying scalds scaled scales scalps scamps scarce scared scares scarfs
scenes scents scheme school scions scoffs scolds scones scoops scoots scopes scorch scored scores
scorns scours scouts scowls scrams scrape scraps scream screen screes screws script scrubs scrums
scuffs sealed search seared season seated second secret secure sedans sedges seeded seeing seemed
seeped seized seizes seldom select selves senate sender sensed senses sepals serene serifs sermon
serums served server serves settle setups severe severs sewers sewing shacks shaded shades shadow
shafts shakes shales shamed shames shanks shaped shapes shards shared shares sharks shaved shaves
shawls shears sheets sheiks shells shiest shifts shills shined shines shires shirks shirts shiver
shoals shocks shooed shoots shored shores shorts shouts shoved shovel shoves showed shower shreds
shrewd shrews shrubs shrugs shucks shunts shying sicker siding sidled sidles sieges sieved sieves
sifted sighed sights sigmas signal signed silent silver simmer simple simply sinews singed singer
singes sinned sipped sirens siring sister sitars siting sixths sizing sizzle skated skates skeins
skewed skiers skiffs skiing skills skimps skirts skulks skulls skunks slacks slaked slakes slants
slated slates slaved slaves sleeps sleepy sleets sliced slices slides sliest slimes slings slinks
slogan sloops sloped slopes sloths slowed slower slowly slumps slurps smacks smarts smears smells
smelts smiled smiles smirks smites smiths smocks smoked smokes smooth snacks snails snaked snakes
snared snares snarls snatch sneaks sneers sneeze sniffs sniped snipes snoops snored snores snorts
snouts snowed snuffs soaked soaped soared sobbed social socked socket soften softer softly soiled
solemn solved solves sonars soothe sopped sorest sorted sounds source soured sourer soused souses
sowers sowing spaced spaces spades spanks spared spares sparks sparse spasms spates spawns speaks
spears specks speech speeds spells spends spewed spiced spices spider spiked spikes spills spines
spires spirit spited spites splash splays splits spoils spokes sponge spoofs spooks spools spoons
spoors spores sports spouts sprain sprats sprays spread sprees sprigs spring sprout spurns spurts
spying squads square squash squats squeak squids stable stacks staffs staged stages stains stairs
staked stakes staler stalks stalls stamps stance stands starch stared stares starts starve stated
states static statue status staved staves stayed steads steady steaks steals steams steamy steeds
steels steeps steers steins stents sterns stewed sticks sticky stiles stills stilts stings stinks
stints stitch stoats stocks stoics stoked stokes stolen stoles stomps stoned stones stools stoops
stored stores storks storms stormy stouts stoves stowed strain strand straps straws strays streak
stream street strews strict stride strike string stripe strips strive stroke stroll strong strums
struts studio stuffs stumps stunts stupid sturdy styled styles subbed subtle sucked sudden suedes
suffer sugars sugary suited suites sulked summed summer sunned sunset supped supper supply surest
surfed surged surges swains swamis swamps swarms swaths swayed swears sweats sweeps sweets swells
swifts swills swings swiped swipes swirls switch swoons swoops swords symbol synced synods syrups
system
tabled tables tablet taboos tacked tagged tailed tailor taints takers taking talent talked taller
talons tamers tamest taming tamped tangle tangos tanked tanned tanner tapers taping tapirs tapped
target tarots tarred tarter tasked tasted tastes taught taunts tauter taxied taxing teamed teapot
teased teases teeing teemed temple tempos tempts tenant tended tender tenets tennis tenons tenors
tensed tenser tenses tented tenths tepees terror tested tester tetras texted thanks thawed thefts
themes theory thighs things thinks thirds thirst thirty thongs thorns though thread throat throbs
throes throne thrown throws thumbs thumps thymes tiaras tibias ticked ticket tickle tidied tidier
tidies tiding tigers tildes tiling tilled tilted timber timers timing tinged tinges tinier tinker
tinned tinted tipped tiring titans tithes titled titles toasts toeing toffee toiled toilet tokens
tolled tomato toners tongue tonics toning tonnes tooled tooted topics topped torsos tortes tossed
tosses totals totems toting toured touted toward towels towers towing toxins toying traced traces
tracks tracts traded trader trades trails trains traits tramps trance travel trawls treads treats
treaty trench trends triads trials tribes tricks tricky trikes trills tripes tripod trolls troops
tropes trouts troves truces trucks truest trumps trunks trusts truths trying tubers tucked tugged
tulips tumble tumors tuners tunics tuning tunnel turbos turned turnip turtle tutors twangs tweaks
tweeds tweets twelve twenty twined twines twirls twists typing
udders uglier ulcers unable uncles undoes undone unfold unions unique united unites unkind unless
unlike unload unlock unpack unpins unreal unrest unsafe unseen untied unties untold unveil unzips
update upends upsets upward urgent urging usable usages useful ushers usurps utters
vacant valets valley valors valued values valves vapors varied varies vaster vaults veered vegans
veiled velvet vended venoms vented venues verged verges verify verses vessel vested vetoed vetoes
vetted vexing vicars victim videos viewed vigils vilest villas vinyls violas violin vipers visits
visors vistas visual vixens vocals vodkas voiced voices voided volume voters voting vowels vowing
wadded waders wading wafers waffle wafted wagers wagged waging wagons wailed waists waited waiter
waived waives wakens waking walked walled wallet walnut wander waning wanted warded warier warmed
warmer warned warped warred washed washes wasted wastes waters wavers waving waxing weaker wealth
weaned weapon weasel weaved weaves wedded wedged wedges weeded weighs weight welded welled wended
wetted wetter whales wharfs wheats wheels whelks whiffs whined whines whirls whisks whiter whites
whoops whorls wicked widely widens widest widows widths wields wiggle wilder wilier willed willow
wilted winced winces winded window winged wining winked winner winter wipers wiping wiring wisdom
wisest wished wishes within wizard wolfed wolves wonder wooden wooing worded worked worker worlds
wormed worthy wounds wowing wraths wreaks wreath wrecks wrests wriest wrings wrists writer writes
wrongs
yachts yanked yapped yawned yearns yeasts yelled yellow yelped yields yipped yodels yoking youths
yowled yuccas
zapped zebras zinged zipped zoning zoomed

abashed abashes abasing abating abetted abiding aborted abusing abutted abysses accepts actions
adapted admired admires adopted adoring adorned advised advises affects affixed affixes agonies
airiest alarmed alerted aliases aligned allayed allowed allying almonds altered amassed amasses
amazing ambling amended amounts amusing anchors angered angling animals annexed annexes annoyed
answers anthill appears applied applies arching arguing arising arrayed arrests arrived arrives
artists aspects assayed asserts assists assumed assumes assured assures atlases atoning attacks
attends audited authors autumns availed avenues averted avoided avowing awaited awaking awarded
backing badgers bagging bailing baiting baldest balking balling bananas banding banging bankers
banking banners banning barging barking barleys barrels barring bashing baskets basking basting
batches bathing batters batting battled battles bawling beached beaches beacons beading beaming
bearing beating beavers bedding beeping beetles begging behaved behaves belched belches bellies
belongs belting belying benches bending berries berthed betting biasing bidding biggest bilking
billing binding binging birches blabbed blacker blaming blaring blasted blazing bleated bleeped
blended blessed blesses blinded blinked bloated blocked blogged bloomed blotted blowing bluffed
blunted blurred blurted blushed blushes boarded boasted boating bobbing boiling boldest bolting
bombing bonding bonnets bonuses booking booming boosted booting bopping borders borrows bossing
botched botches bothers bottles bottoms bounced bounces bounded bowling bracing bragged braided
braking branded brasses bravest braving brawled braying breathe breezes brewing bribing bridges
briefed briefer brimmed broader broiled brooded browned browsed browses brushed brushes bubbles
buckets bucking buddies budding budging buffers buffing buggies bugging bulging bulking bullied
bullies bumming bumping bunched bunches bundles bunking bunnies bunting buoying burning burping
burying busiest busking busting busying butters butting buttons buzzing
cabling caching caddies callers calling calmest calming cameras camping cancers candies candles
canning capered capping carding careers carpets carping carried carries carrots carting cartons
carving cashing casting castles catches catered causing ceasing cellars centers cereals chafing
chained chaired chalked chances changed changes chanted charged charges charmed charred charted
chasing chatted cheaper cheated checked cheeped cheered cheeses chewing chiding chilled chiming
chipped chirped choices choking chomped chopped chucked chugged churned cinches cinemas circles
claimed clamped clanged clanked clapped clashed clashes clasped classes clauses clawing cleaned
cleaner cleared clearer clicked clients climbed clinked clipped cloaked clocked clogged cloning
closest closets closing clotted clouded clovers clowned cloying clubbed clucked clumped coached
coaches coasted coating coaxing coffees coiling coining coldest collars colored columns combing
conches conning conveys cookies cooking coolest cooling copping copying corking corners costing
cottons couches coughed counted courses courted cousins covered coveted cowered coziest cracked
cradles crafted crammed cramped craning cranked crashed crashes craters crating craving crawled
crayons creaked creamed created creates credits cresses crested crimped crisper croaked cronies
crooned cropped crossed crosses crowded crowing crowned crudest crushed crushes cuddled cuddles
cuffing culling cupping curbing curling curries cursing curving cussing customs cutting cycling
dabbing daddies dairies daisies dallied dallies damming dampest damping dancers dancing dandies
dangers dangled dangles darkest darning darting dashing daubing daunted dawning deafest dealers
dealing dearest debates debited decayed decided decides decking decoded decodes decried decries
deeming deepest defeats defined defines deftest defying degrees deigned deities delayed deleted
deletes delving demands densest denting denying departs depends deploys derbies derived derives
deserts designs desired desires details detects detests devices devours dialing diaries dieting
differs digging dimmest dimming dinging dinners dinning dipping directs dirtied dirties dishing
ditched ditches ditties divided divides docking doctors dodging doffing dogging doilies dollars
dollies domains donkeys donning dooming dotting doubled doubles doubted dousing downing dowries
dowsing drafted dragged dragons drained draping drawing drawled dreaded dreamed dressed dresses
drifted drilled dripped drivers driving droning drooled drooped dropped drowned drubbed drugged
drummed dubbing ducking dueling dullest dulling dumbest dummies dumping dunking dusting dwarfed
earlier earning easiest echoing editing editors effects efforts ejected elating elbowed elected
elegies eliding eloping eluding emailed emitted emoting empires emptied empties enabled enables
enacted endowed endured endures enemies engaged engages engines enjoyed ensuing ensured ensures
entered entries envying equaled erasing erected eroding erupted escaped escapes estates etching
evading evicted evoking exacted exalted exceeds excited excites exerted exiling existed exiting
expands expects experts extends exuding exulted
fabrics factors failing fainted fainter fairest fairies falling fancied fancies fanning farmers
farming fastens fastest fasting fathers fattest faulted favored fawning fearing feasted feeding
feeling feigned felling fellows fencing fending ferried ferries fetched fetches feuding fibbing
fielded figures filched filches fillies filling filming filters finches finding fingers firmest
firming fishing fittest fitting fizzing flagged flailed flaking flaming flanked flapped flaring
flashed flashes flatter flaying fleeing flexing flicked flipped flirted flitted floated flocked
flogged flooded floored flopped flossed flosses floured flouted flowers flowing fluffed flunked
flushed flushes foaming focused focuses fogging foiling foisted folders folding follies follows
fondest fooling forcing fording forests forging forking formats forming foulest fouling founded
framing fraying freeing fresher fretted friends frisked fronted frosted frothed frowned fudging
fueling fullest funding furling fussing
gabbing gagging gaining galling gardens gashing gasping gathers gauging gawking gearing gelling
getting gifting giggled giggles gilding gingers girding gladder glaring glasses glazing gleamed
gleaned gliding glinted gloated glories glossed glosses glowing gnashed gnashes gnawing goading
golfing goofing gorging gouging grabbed gracing grading grafted grander granted grasped grasses
grating gravies grayest grazing greater greener greeted grieved grieves grilled grimmer grinned
griping gripped gritted groaned groomed groping grouped grouted growing growled grunted guarded
guessed guesses guiding guitars gulches gullies gulping gumming gunning guppies gushing gusting
gutting
hacking hailing halting halving hammers handing handled handles hangers hanging happens happier
harbors hardest hardies harking harming harpies harping harried harries harsher hashing hastens
hatched hatches hauling haunted hawking haziest headers heading healing heaping hearing heaters
heating heavier heaving hedging heeding heeling hefting heights helmets helpers helping hemming
herding hermits highest hinging hinting hippest hissing hitched hitches hitting hoarded hoaxing
hobbies hogging hoisted holders holding holiest hollies honking honored hooding hooking hooting
hopping hornets hosting hottest hounded housing hovered howling huffing hugging hulling humming
humored hunched hunches hungers hunters hunting hurling hurried hurries hurting hushing huskies
husking hutches
ignored ignores imbuing imparts implied implies imports imposed imposes inching incomes indexed
indexes infests informs injured injures insects inserts insists insults insured insures intends
intoned intones inuring invents invests invited invites invoked invokes ironies ironing islands
issuing itching ivories
jabbing jackets jacking jailing jamming jarring jeering jellies jelling jerking jesting jetties
jetting jiffies jigging jilting jinxing jogging joining jolting jotting jousted judging juicing
jumping jungles junking jutting
keeling keenest keepers keeping kernels kettles kicking kidding killing kindest kinking kissing
kittens kitties kneaded knitted knocked knotted knowing
labeled labored lacking ladders ladling lagging laments lancing landing lapping lapsing larches
larding largest lashing lasting latched latches lauding laughed lawyers layered laziest leached
leaches leaders leading leafing leaflet leaking leanest leaning leaping learned leashed leashes
leasing leaving leeches leering legends lending lengths lessens lessons letters letting leveled
levered levying libeled licking lifting lighted lighter likened lilting limited limping lingers
linking lisping listens listing litters livened lizards loading loafing loaning lobbied lobbies
lobbing located locates locking lodging logging lolling longest longing looking looming looping
loosest loosing looting lopping lording lorries lotuses loudest lowered lugging lulling lumping
lunched lunches lunging lurched lurches lurking lushest lusting
maddest magnets mailing maiming malting managed manages manners manning mantles mapping marbles
marched marches markers markets marking married marries marring marshes mashing masking massing
masters matched matches matters matting mauling meadows meanest meaning meekest meeting melding
melting members mending mentors meowing mercies merging merited meshing messing methods mewling
mildest milking milling mincing minding mingled mingles minting minutes mirrors missing misting
mittens moaning mobbing mocking modeled modules molding molting moments mommies monkeys mooched
mooches mooning mooring mopping morphed mothers moulded mounted mourned mouthed mucking muffing
muffins mugging mulched mulches mulling mummies munched munches museums mushing mussing mutters
nabbing nagging nailing nannies napping nations natives natures nearest nearing neatest nectars
needing needles nesting nestled nestles netting nibbled nibbles nicking nipping nodding noodles
notches noticed notices notions nudging numbers numbing nursing
obeying objects obtains offered offices oiliest oinking okaying omitted openers opening opining
options oranges orbited ordered orients origins ousting outputs oysters
packets packing paddies padding paining painted pairing palaces palming panning pansies panting
papered paraded parades parched parches parents parking parried parries parrots parsing partied
parties parting passing pasting pastors patched patches patents patrons patties patting pausing
pawning peaches peaking pealing peanuts pebbles pecking pedaled peeking peeling peeping peering
peeving pegging pelting pencils pennies penning peonies peppers perched perches periods perking
permits persons petting phasing phoning phrases picking pickles picnics piecing pigeons piggies
pillows piloted pinched pinches pinging pinkest pinning piquing pirates pitched pitches pitting
pitying pivoted placing plainer plaited planets planing planned planted planter plating players
playing pleaded pleased pleases pleated plodded plopped plotted plowing plucked plugged plumbed
plumped plunked poached poaches pockets pointed poising poisons pollens polling pooches pooling
poorest poppies popping porches porting posters posting potions potting pouches pounced pounces
pounded pouring pouting powders powered praised praises pranced prances prating praying preened
prepped pressed presses preying pricing pricked priding priests priming primped princes printed
prising prisons prizing probing prodded propped prouder proving prowled proxies pruning puddles
puffing pulling pulping pulsing pumping punched punches punting puppies purging purling purring
pursing pushing putties putting puzzles
quacked quaffed quailed quaking quashed quashes quelled queried queries queuing quicker quieter
quilted quipped quoting
rabbits racking rafters rafting raiding railing raining raising raisins rallied rallies ramming
ramping ranches rangers ranging ranking ranting rapping rasping ratting rattles raveled reached
reaches reacted readers reading reaming reaping rearing reasons rebuses recipes records reddest
reduced reduces reeking reeling regards regions reigned reining rejects related relates relaxed
relaxes relayed relying remains reminds remixed remixes removed removes renamed renames renders
rending renewed renting repairs repeats replied replies reports rescued rescues resents resigns
resists resorts resting results resumed resumes retains retired retires retorts retried retries
returns reusing reveals reveled revered reveres reviews revised revises revving rewards rewinds
rhyming ribbing ribbons richest ridding riddles rifling rigging rimming ringing rinsing rioting
ripened ripping risking rivaled riveted roaches roaming roaring roasted robbing rockets rocking
roiling rolling romping roofing rooming roosted rooting rosiest rotting rougher rounded rounder
rousing routing rubbers rubbing ruining runners running rushing rusting
sacking saddest saddles sagging sailing sailors salmons salting saluted salutes salving samples
sandals sanding sapping sassing saucers saucing savored scalded scaling scalped scammed scanned
scaring scarred scented schemes schools scoffed scolded scooped scooted scoring scorned scoured
scouted scowled scraped scrapes screams screens screwed scripts scudded scuffed sealing searing
seasons seating secrets secured secures seeding seeking seeming seeping seizing selects selling
senates senders sending sensing sermons servers serving setting settled settles severed shading
shadows shaking shaming shaping sharing sharper shaving sheared shelled shifted shining shipped
shirked shivers shocked shoeing shooing shopped shoring shorted shorter shouted shovels shoving
showers showing shucked shunned shunted shushed shushes sickest sidling sieving sifting sighing
sighted signals signing silvers simmers singers singing sinking sinning sinuses sipping sisters
sitting sizzled sizzles skating skewing skidded skimmed skimped skinned skipped skirted skulked
slacked slaking slammed slanted slapped slashed slashes slating slaving slaying slicing sliding
slimmed slimmer slipped slogans slogged sloping slopped sloshed sloshes slotted slowest slowing
slugged slumped slurped slurred smacked smaller smarted smarter smashed smashes smeared smelled
smelted smiling smirked smiting smoking snacked snagged snaking snapped snaring snarled sneaked
sneered sneezed sneezes sniffed sniping snipped snooped snoring snorted snowing snubbed snuffed
soaking soaping soaring sobbing sockets socking softens softest soiling solving soothed soothes
sopping sorting sounded sources sourest souring sousing spacing spanked spanned sparing sparked
sparred spawned speared spelled spewing spicing spiders spiking spilled spirits spiting splayed
spoiled sponges spooked spooled spooned sported spotted spouted sprains sprayed spreads springs
sprouts spurned spurred spurted squares squeaks stabbed stables stacked staffed staging stained
staking stalest stalked stalled stamped stances staring starred started starved starves stashed
stashes stating statues staving staying steamed steeled steeped steeper steered stemmed stepped
sterner stewing stilled stiller stirred stocked stoking stomped stoning stooped stopped stories
storing stormed stouter stowing strains strands strange strayed streaks streams streets strewed
strides strikes strings stripes strives strokes strolls stubbed studied studies studios stuffed
stumped stunned stunted styling subbing sucking suffers sugared suiting sulking sullied sullies
summers summing sunning sunsets suppers supping surfing surging swabbed swamped swapped swarmed
swatted swaying sweeter swelled swigged swilled swiping swirled swished swishes swooned swooped
symbols syncing systems
tabbies tablets tabling tacking tagging tailing tailors tainted talents talking tallest tallied
tallies tamping tangled tangles tanking tannest tanning tapered tapping targets tarried tarries
tarring tartest tasking tasting taunted tautest taxiing teaches teaming teapots tearing teasing
teddies teeming telling temples tempted tenants tending tensest tensing tenting terrors testers
testing texting thanked thawing thicker thinned thinner threads throats thrones thudded thumbed
thumped tickets ticking tickled tickles tidiest tidying tighter tilling tilting timbers tinging
tiniest tinkers tinning tinting tipping titling toasted toddies toffees toilets toiling tolling
tongues tooling tooting topazes topping torches tossing totaled touched touches tougher touring
touting towered tracing tracked traders trading trailed trained tramped trances trapped trashed
trashes travels trawled treated trekked trended tricked trilled trimmed trimmer tripods tripped
trolled trooped trotted trumped trussed trusses trusted tucking tugging tumbled tumbles tummies
tunnels turning turnips turtles tutored twanged tweaked tweeted twining twirled twisted
ugliest unfolds unified unifies uniting unloads unlocks unpacks untying unveils updated updates
upended ushered usurped uttered
valleys valuing varying vastest vaulted veering veiling velvets vending venting verging vessels
vesting vetoing vetting victims viewing violins viruses visited voicing voiding volumes vouched
vouches
wadding waffles wafting wagered wagging wailing waiters waiting waiving wakened walking wallets
walling walnuts waltzed waltzes wanders wanting warding wariest warmest warming warning warping
warring washing wasting watched watches watered wavered weakest weaning weapons wearied wearies
wearing weasels weaving wedding wedging weeding weeping weighed welding welling wending wettest
wetting wheeled whetted whining whipped whirled whirred whisked whitest whooped widened wielded
wiggled wiggles wildest wiliest willing willows wilting winches wincing winding windows winging
winking winners winning winters wishing witches wizards wolfing wonders wording workers working
worming worried worries wounded wrapped wreaked wreaths wrecked wrested writers writing wronged
yanking yapping yawning yearned yelling yelping yielded yipping yodeled younger yowling
zapping zinging zipping zooming

abashing abetting abhorred aborting abutting accepted adapting admiring admitted adopting adorning
advising affected affixing agreeing alarming alerting aligning allaying allotted allowing altering
amassing amending angering annexing annoying annulled appeared applying arraying arrested arriving
assaying asserted assisted assuming assuring attached attaches attacked attended auditing availing
averting avoiding awaiting awarding
battling beaching befitted behaving belching belonged berthing blabbing blackest blasting bleating
bleeding bleeping blending blessing blinding blinking bloating blocking blogging blooming blotting
bluffing blunting blurring blurting blushing boarding boasting boosting borrowed botching bothered
bouncing bounding bragging braiding branches branding brawling breaking breathed breathes breeding
briefest briefing brimming bringing broadest broiling brooding browning browsing brushing building
bullying bunching bursting
canopies canvases capering caressed caresses carrying catching catering chaining chairing chalking
changing chanting charging charming charring charting chatting cheapest cheating checking cheeping
cheering cherries chilling chipping chirping chomping chopping choruses chucking chugging churches
churning circuses claiming clamping clanging clanking clapping clashing clasping cleanest cleaning
clearest clearing clicking climbing clinging clinking clipping cloaking clocking clogging clotting
clouding clowning clubbing clucking clumping coaching coasting colonies coloring complied complies
conveyed coughing counting courting covering coveting cowering cracking crafting cramming cramping
cranking crashing crawling creaking creaming creating creeping cresting crimping crispest croaking
crooning cropping crossing crowding crowning crushing cuddling
dallying dangling daunting debiting debugged decaying deciding decoding decrying deferred defining
deigning delaying deleting demanded demurred departed depended deployed deriving desiring detected
deterred detested devoured differed directed dirtying ditching dividing doubling doubting drafting
dragging draining drawling dreading dreaming dressing drifting drilling drinking dripping drooling
drooping dropping drowning drubbing drugging drumming dwarfing dwelling
earliest ejecting elbowing electing emailing embedded emitting emptying enabling enacting endowing
enduring engaging enjoying enrolled ensuring entering entities equaling equipped erecting erupting
escaping evicting exacting exalting exceeded excelled exciting exerting existing expanded expected
expelled extended extolled exulting
faintest fainting families fancying fastened faulting favoring feasting feigning ferrying fetching
fielding fighting filching finished finishes flagging flailing flanking flapping flashing flattest
flicking flinging flipping flirting flitting floating flocking flogging flooding flooring flopping
flossing flouring flouting fluffing flunking flushing focusing foisting followed founding freshest
fretting frisking fronting frosting frothing frowning
gathered geniuses giggling gladdest gleaming gleaning glinting gloating glossing gnashing grabbing
grafting grandest granting grasping greatest greenest greeting grieving grilling grimmest grinding
grinning gripping gritting groaning grooming grouping grouting growling grunting guarding guessing
handling happened happiest harrying harshest hastened hatching haunting heaviest hitching hoarding
hoisting honoring hounding hovering humoring hunching hurrying
ignoring imparted impelled implying imported imposing incurred indexing inferred infested informed
injuring inserted insisted insuring intended interred intoning invented invested inviting invoking
jousting
kneading kneeling knitting knocking knotting
labeling laboring lamented latching laughing layering leaching leaflets learning leashing legacies
lessened leveling levering libeling lightest lighting likening limiting lingered listened livening
lobbying locating lowering lunching lurching
managing marching marrying matching memories meriting mimicked mingling modeling modified modifies
mooching morphing moulding mounting mourning mouthing mulching munching muttered
nestling nibbling noticing notified notifies
obtained occurred offering omitting orbiting ordering oriented
painting panicked pantries papering parading parching parrying partying pastries patching pedaling
perching piloting pinching pitching pivoting plainest plaiting planning planters planting pleading
pleasing pleating plodding plopping plotting plucking plugging plumbing plumping plunking poaching
pointing policies polished polishes pouncing pounding powering praising prancing preached preaches
preening prefixes prepping pressing pricking primping printing prodding propping proudest prowling
punching pureeing
quacking quaffing quailing quashing quelling querying quickest quietest quilting quipping quitting
rallying raveling reaching reacting rebelled rebutted recapped recurred reducing referred refitted
regarded reigning rejected relating relaxing relaying relishes remained reminded remitted remixing
removing renaming rendered renewing repaired repaying repeated repelled replying reported rescuing
resented resigned resisted resuming retained retiring retorted retrying returned revealed reveling
revering revising rewarded rewinded ripening rivaling riveting roasting roosting roughest roundest
rounding
saluting sauteing savoring scalding scalping scamming scanning scarring scenting scoffing scolding
scooping scooting scorched scorches scorning scouring scouting scowling scrammed scraping scrapped
screamed screwing scrubbed scudding scuffing searched searches securing selected settling severing
sharpest shearing shedding shelling shifting shipping shirking shivered shocking shooting shopping
shortest shorting shouting shredded shrugged shucking shunning shunting shushing shutting sighting
simmered singeing sizzling skidding skimming skimping skinning skipping skirting skulking slacking
slamming slanting slapping slashing sleeping slimmest slimming slinging slinking slipping slitting
slogging slopping sloshing slotting slugging slumping slurping slurring smacking smallest smartest
smarting smashing smearing smelling smelting smirking snacking snagging snapping snarling snatched
snatches sneaking sneering sneezing sniffing snipping snooping snorting snubbing snuffing softened
soothing sounding spanking spanning sparking sparring spawning speaking spearing speeding spelling
spending spilling spinning spitting splashed splashes splaying spoiling spooking spooling spooning
sporting spotting spouting sprained spraying spurning spurring spurting squashed squashes squatted
squeaked stabbing stacking staffing staining stalking stalling stamping standing starched starches
starring starting starving stashing stealing steaming steeling steepest steeping steering stemming
stepping sternest sticking stillest stilling stinging stinking stirring stitches stocking stomping
stooping stopping storming stoutest strained stranded strapped straying strewing striking stripped
striving strolled strummed strutted stubbing studying stuffing stumping stunning stunting suffered
sugaring sullying supplied supplies swabbing swamping swapping swarming swatting swearing sweating
sweeping sweetest swelling swigging swilling swimming swinging swirling swishing switches swooning
swooping
tainting tallying tangling tapering tarrying taunting teaching tempting thanking theories thickest
thinking thinnest thinning throbbed throwing thudding thumbing thumping tickling tightest toasting
totaling touching toughest towering tracking trailing training tramping trapping trashing traveled
trawling treading treaties treating trekking trenches trending tricking trilling trimmest trimming
tripping trolling trooping trotting trumping trussing trusting tumbling tutoring twanging tweaking
tweeting twirling twisting
unfolded unifying unloaded unlocked unpacked unpinned unveiled unzipped updating upending ushering
usurping uttering
vaulting verified verifies visiting vouching
wagering wakening waltzing wandered watching watering wavering wearying weighing wheeling whetting
whipping whirling whirring whisking whooping widening wielding wiggling wondered worrying wounding
wrapping wreaking wrecking wresting wringing wronging
yearning yielding yodeling youngest
