ant ape arm art ash bag bat bed bee bin bow box bud bug bun bus cab can cap car cat cow cub cup day
den dew dig dip dog dot ear eat eel egg elf elm end fan fig fin fly fog fox fun fur gem gum hat hay
hen hog hop hug hut ice ink ivy jam jar jet jog joy jug key kit lap leg lid lip log map mat mop mud
mug nap net nut oak oar oat oil owl pan paw pea pen pet pie pig pin pit pod pot pup ram rat red rib
rod row rug run sap saw sea sip sit sky sun tag tan tap tea ten tin tip toe top toy tub van wax web
wet wig win yam zoo

acid arch back bake ball band bank barn bath bead beak beam bean bear beat beef beet bell belt bend
bike bird bite blue boat boil bone book boot bowl cage cake calf camp cane cape card care cart cave
chat chew chin chip chop city clam clap claw clay clip club coal coat coin cold comb cone cook cord
corn crab crop crow cube dart date dawn deer desk dime dine dirt dish dive door dove drip drop drum
duck dune dusk dust east face farm feed fern fire fish flag flea foam food foot fork fort frog game
gate gift glow glue goat gold grin grow hail hair hand hare harp heat herb hill hive hole home hook
hope horn hose iron kale king kite knot lace lake lamb lamp land lane lark lawn leaf leap lime line
lion loaf mail malt mane mare meal meat melt mice milk mill mine mint mist mole moon moss moth nail
name nest nose note oven page pail palm park path peak pear peel pine pink pipe plan plum pond pony
pool pour race rain rake read reed rest rice ride ring ripe road rock roll roof root rope rose sage
sail salt sand seal seat seed ship shoe shop sing slow slug snow soap sock soda soil song soup sour
star stem step stew stir swan swim tail tale tart team tent tide tile time toad town trap tray tree
trip tuna twig vase vine walk wall warm wasp wave weed west wind wing wish wolf wood wool word worm
yard yarn year yolk

acorn apple apron bacon basil beach beard berry birch bloom board bread brick brook broom brush
cabin camel candy chair charm chest cider clean clock cloud coast cocoa coral crane crawl cream
creek crisp crown crumb crust daisy dance dream drink eagle earth feast fence field flame float
flour frost fruit fudge glass glaze goose grain grape grass green heart hedge honey horse house
jelly juice ladle lemon light lunch mango maple march melon mouse night ocean olive onion otter
paint paper party pasta peach pearl pecan petal piano plant plate queen raven river roast robin
salad sauce scone scoop share sheep shell shine shore slice smile snack snail snake spice spoon
stamp steam stick stone storm stove straw sugar swarm sweet syrup table taste tiger toast towel
tower trail train treat tulip wagon water whale wheat wheel whisk
