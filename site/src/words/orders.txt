ADOPT Take a child as your own
ADORE Love with all your heart
AGATE A banded stone for marbles
AGONY Terrible pain
AISLE Where the bride walks
ALIEN A visitor from another planet
ALLEGE Claim without proof
ALONE With nobody for company
ALPINE Of the high mountains
AMEND Change a law a little
AMULET A charm worn against evil
ANARCHY Life with no government
ANNOY Get on someone’s nerves
APART Not together
APOSTLE One of the twelve
APRON What the cook ties on
ARCANE Known to very few
ARDENT Burning with passion
ARRANGE Put flowers in order
ATOLL A ring of coral
ATONE Make up for a wrong
AVIAN To do with birds
BAKING Making bread in an oven
BALLAD A song that tells a story
BALLET Dancing on tiptoe
BALLOON It pops at a party
BALLROOM Where couples waltz
BANDIT A highway robber
BANYAN A fig tree with many trunks
BARCODE Stripes that the cashier scans
BARKED Made a noise like a dog
BARRAGE A heavy volley
BARTEND Mix drinks for a living
BASHED Hit hard, and dented
BASIN A bowl for washing
BASKET A woven thing for shopping
BATON What relay runners pass
BEACHED Stranded, like a whale
BEAST Beauty’s companion
BEFORE Earlier than
BEGGAR One who can’t be a chooser
BELATED Like a birthday card a week overdue
BELOVED Dearest
BEMUSED Mildly puzzled
BEWARE A word on a guard dog’s gate
BISON A shaggy prairie grazer
BLADE A knife’s sharp part
BLENDED Made into a smoothie
BLOCKADE Ships sealing off a port
BOILED Cooked in bubbling water
BONFIRE A big outdoor blaze
BONUS A little extra in the pay packet
BOREDOM The feeling of nothing to do
BORROW Take, and promise to return
BOTANY The study of plants
BRACKET It holds up a shelf
BRAIDED Plaited, like hair
BREACHED Broke through a wall
BREWED Made tea or beer
BRIBE Money under the table
BRIDE The woman in the veil
BRIGADE A firefighting unit
BRISKET A slow-cooked cut of beef
BRUTE A big, rough bully
CABARET A nightclub floor show
CANINE To do with dogs
CANON A cathedral priest
CANOPY The rainforest’s roof
CANYON A deep river gorge
CAPTURE Take prisoner
CAROUSEL A merry-go-round
CARTON A cardboard box for milk
CAVIAR Costly fish eggs
CEMENT Gray powder for builders
CHEAP Costing little
CHEATER One who copies in an exam
CHERRY The red fruit on top of a cake
CHERUB A chubby little angel
COAST Where land meets sea
COLOGNE A gentleman’s scent
COLOSSAL Enormously big
COMBINE Put together
COMET A sky traveler with a tail
COMPARE Look for likenesses
COMPETE Enter the race
COMPUTE Work out by machine
CONFINE Keep within walls
CONSUME Eat up
CORDON A police line
CORRODE Rust away
CORSAGE Flowers pinned to a dress
COURAGE Bravery
COUSIN Your aunt’s child
COWARD One who runs from every fight
CRAYON A child’s wax pencil
CURATE Choose works for an exhibition
DAISY A white flower for chains
DELAYED Running late, like a flight
DENSITY Mass divided by volume
DEPARTED Left the station
DESIGNER One who dreams up dresses
DISCARD Throw away
DISOWN Cut out of the family
DIVINE Heavenly
DONATE Give to charity
DOSAGE How much medicine to take
DOUSE Put out with water
DREARY Dull and gloomy
EASEL A painter’s stand
ELLIPSE The shape of an orbit
FACTOR Three is one of twelve
FAINT Pass out
FAMED Widely renowned
FAMINE A time of no food
FATHER Dad, more formally
FEARED Was afraid of
FEATHER It falls from a crane’s wing
FIBER Roughage in your diet
FINISH Get to the end
FINITE Not endless
FLASHED Shone briefly, like lightning
FORAGE Search the wild for food
FORBADE Would not allow
FOREARM From elbow to wrist
FORGOT Failed to remember
FRAGILE Easily broken
FRIGATE A fast warship
FURNACE Where iron is melted
FURNISH Put in tables and chairs
GALORE In abundance
GAMUT The whole range
GARMENT A piece of clothing
GASKET An engine’s seal
GRADIENT The steepness of a hill
HEATER It warms a cold room
HEATHER A purple moorland plant
HELIPAD Where a chopper lands
HOIST Raise a flag
HOSTAGE A captive held for ransom
HOUSE A building to live in
HUMANE Kind and merciful
IRATE Very angry
LACTOSE The sugar in milk
LAMENT A song of grief
LANYARD A neck cord for a badge
LATENT Hidden, but ready to emerge
LIMPET A shellfish that clings to rocks
LIONESS The huntress of the pride
LOATHED Hated deeply
MACABRE Gruesome and ghoulish
MAGNETIC Able to attract iron
MAIDEN Like a ship’s first voyage
MALADY An illness
MALLET A wooden hammer
MALWARE A computer virus, for one
MANATEE A sea cow
MANDATE The authority that voters give
MARINE Of the sea
MARKET Owino or Nakasero, for shoppers
MASON A worker in stone
MEDITATE Sit still and clear the mind
MICROBE A tiny germ
MILLET The grain in kalo bread
MINARET A mosque’s tower
MINUTE Sixty seconds
MORALE Team spirit
MUSTARD A hot yellow sauce
MUTATE Change, as a gene may
NEAREST Closest by
NEATEST Most tidy
PAGEANT A beauty contest
PAINT It goes on with a brush
PALATE The roof of the mouth
PALLET What a forklift lifts
PANTRY A small room for food
PAPERY Thin and dry, like onion skin
PARAPET A low wall on a roof
PARODY A mocking imitation
PATENT An inventor’s protection
PATIENT A doctor’s customer
PENDANT A hanging jewel, ending in an insect
PILLAGE Loot a town
PILLAR A column that holds the roof
PIONEER The first to go somewhere new
PIRATE A robber at sea
PITCHER A big jug
PLANTAIN A cooking banana, like gonja
PLASTER A wall’s smooth coat
PLATOON A lieutenant’s soldiers
PLUNGER A tool for a blocked sink
POACHED Like eggs cooked in water
POINT A pencil’s sharp end
POLITE Saying please and thank you
PORTENT A sign of things to come
POSTAGE What a stamp pays for
POTENT Powerful, like a strong brew
PRAYER It ends with amen
PRIMATE A gorilla or a chimp
PROTEST A march with placards
RAISIN A dried grape
RANTING Going on and on angrily
RATING A score out of five stars
RAVINE A steep, narrow valley
REACHED Arrived at
REARED Brought up, as calves are
REFINED Purified, like white sugar
REFUND Your money back
RELATED In the same family
RESIDENT One who lives there
RESIGNED Quit the job
RESORT A holiday hotel by the beach
RETIRED Finished with work for good
REUSED Put to work a second time
REVENUE A business’s income
REWARD Money for finding a lost dog
RISING What dough and the sun are good at
RISKING Putting in danger
ROARED Spoke like a lion
ROAST Cook over the coals
ROBUST Strong and sturdy
RODENT A rat or a squirrel
SAGELY In a wise manner
SAILING Crossing the lake by wind
SAINT One with a halo
SALINE Salty, like a hospital drip
SANDING Smoothing wood
SATIN A glossy fabric
SEAWEED The green wrap on sushi
SEVENTY Three score and ten
SHADOW It follows you on a sunny day
SHALLOT A small, mild onion
SHALLOW Not deep
SHEARED Clipped, like a sheep
SHEET It covers a mattress
SHINE What polished shoes do
SHORTAGE Too little to go round
SINKING Going down, like a holed boat
SKINNY Thin and bony
SLOWLY At a snail’s pace
SNORING A sleeper’s racket
SORBET A frozen fruit dessert
SPARKY Lively and full of energy
SPARTAN Bare of all comforts
SPIGOT A tap on a barrel
STAGING Putting on a play
STARCHY Like cassava and potatoes
STEELY Hard and cold, like a stare
STINKY Smelling awful
STIPEND A small regular allowance
STORY It begins once upon a time
SUPINE Lying face up
SURGEON A doctor with a scalpel
SURNAME What a family shares on paper
SWALLOW Gulp down
SWEET Like sugarcane
TACTILE To do with touch
TARTAN The pattern on a kilt
TEATIME The hour for a cup and a cake
TENANT One who pays the landlord
TENDON It ties muscle to bone
TERRIER A small digging dog
THEOREM What Pythagoras proved
THERAPY Healing treatment
TITAN A giant of Greek myth
TOFFEE A chewy brown candy
TOMATO The red slices in a rolex
TRAGEDY A play with a sad ending
TRAINEE One who is learning the job
TREATY A peace deal between nations
TRIDENT A spear with three prongs
TURNIP A round white root vegetable
VACANT Empty, like a room to let
VERIFY Check that it’s true
VILLAGE Smaller than a town
VILLAIN The hero’s enemy
VINTAGE A wine’s year
WALLET Where you fold your shillings
WARMED Took the chill off
WARRANTY A maker’s promise to repair
WASHING Clothes on the line
WEATHER Rain or shine
WEBINAR A lecture given online
WELFARE Health and well-being
WHINNY A horse’s gentle neigh
WHITE The color of milk
WINKING Closing one eye
WOODEN Made of timber
YEAST It makes dough swell
