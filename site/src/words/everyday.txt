ACE ACT ADD ADS AGE AGO AID AIM AIR ALE ALL AND ANT ANY APE APT ARC ARE ARK ARM ART ASH ASK ATE AWE
AXE BAD BAG BAN BAR BAT BAY BED BEE BEG BET BIB BID BIG BIN BIT BOA BOG BOO BOW BOX BOY BUD BUG BUN
BUS BUT BUY CAB CAN CAP CAR CAT COD COG CON COP COT COW CRY CUB CUE CUP CUT DAB DAD DAM DAY DEN DEW
DID DIE DIG DIM DIP DOE DOG DOT DRY DUE DUG DYE EAR EAT EEL EGG EGO ELF ELK ELM END ERA EVE EYE FAD
FAN FAR FAT FAX FED FEE FEW FIB FIG FIN FIR FIT FIX FLU FLY FOE FOG FOR FOX FRY FUN FUR GAG GAP GAS
GEL GEM GET GIG GIN GOD GOT GUM GUN GUT GUY GYM HAD HAM HAS HAT HAY HEM HEN HER HID HIM HIP HIS HIT
HOE HOG HOP HOT HOW HUB HUE HUG HUM HUT ICE ICY ILL IMP INK INN ITS IVY JAB JAM JAR JAW JAY JET JIG
JOB JOG JOT JOY JUG KEG KEY KID KIN KIT LAB LAD LAG LAP LAW LAY LED LEG LET LID LIE LIP LIT LOG LOT
LOW MAD MAN MAP MAT MAY MEN MET MIX MOB MOM MOP MOW MUD MUG MUM NAB NAG NAP NET NEW NIP NOD NOR NOT
NOW NUN NUT OAK OAR OAT ODD OFF OIL OLD ONE OPT ORB ORE OUR OUT OWE OWL OWN PAD PAL PAN PAT PAW PAY
PEA PEG PEN PET PEW PIE PIG PIN PIT POD POP POT PRO PRY PUB PUN PUP PUT RAG RAM RAN RAP RAT RAW RAY
RED RIB RID RIG RIM RIP ROB ROD ROT ROW RUB RUG RUM RUN RUT RYE SAD SAG SAP SAT SAW SAY SEA SEE SET
SEW SHE SHY SIN SIP SIR SIT SIX SKI SKY SLY SOB SON SOW SOY SPA SPY SUB SUE SUM SUN TAB TAG TAN TAP
TAR TAX TEA TEE TEN THE TIE TIN TIP TOE TON TOO TOP TOT TOW TOY TRY TUB TUG TWO UPS URN USE VAN VAT
VET VIA VOW WAG WAR WAS WAX WAY WEB WED WET WHO WHY WIG WIN WIT WOE WOK WON WOW YAK YAM YAP YES YET
YEW YOU ZAP ZIP ZOO

ABLE ACES ACHE ACID ACRE ACTS ADDS AGED AGES AIDE AIDS AIMS AIRS AJAR ALES ALLY ALOE ALSO ALTO AMID
ANTS APES APEX ARCH ARCS AREA ARIA ARKS ARMS ARMY ARTS ASKS ATOM AUNT AURA AUTO AVID AWAY AWED AWES
AXES AXIS AXLE BABE BABY BACK BAGS BAIL BAIT BAKE BALD BALE BALL BALM BAND BANG BANK BANS BARB BARD
BARE BARK BARN BARS BASE BASH BASK BASS BATH BATS BAYS BEAD BEAK BEAM BEAN BEAR BEAT BEDS BEEF BEEN
BEEP BEER BEES BEET BEGS BELL BELT BEND BENT BEST BETS BIAS BIBS BIDS BIKE BILL BIND BINS BIRD BITE
BITS BLEW BLIP BLOB BLOG BLOT BLOW BLUE BLUR BOAR BOAS BOAT BODY BOGS BOIL BOLD BOLT BOMB BOND BONE
BONY BOOK BOOM BOOS BOOT BORE BORN BOSS BOTH BOUT BOWL BOWS BOYS BRAG BRAN BRAT BRED BREW BRIM BROW
BUCK BUDS BUGS BULB BULK BULL BUMP BUNK BUNS BUOY BURN BURP BURY BUSH BUST BUSY BUYS BUZZ BYTE CABS
CAFE CAGE CAKE CALF CALL CALM CAME CAMP CANE CANS CAPE CAPS CARD CARE CARP CARS CART CASE CASH CAST
CATS CAVE CELL CENT CHAP CHAT CHEF CHEW CHIN CHIP CHOP CHUG CHUM CITE CITY CLAD CLAM CLAN CLAP CLAW
CLAY CLIP CLOG CLOT CLUB CLUE COAL COAT COAX CODE COGS COIL COIN COLA COLD COLT COMB COME CONE CONS
COOK COOL COOP COPE COPS COPY CORD CORE CORK CORN COST COSY COTS COVE COWS COZY CRAB CRAM CREW CRIB
CROP CROW CUBE CUBS CUES CUFF CULT CUPS CURB CURD CURE CURL CUTE CUTS DABS DADS DAFT DAME DAMP DAMS
DARE DARK DARN DART DASH DATA DATE DAWN DAYS DAZE DEAD DEAF DEAL DEAN DEAR DEBT DECK DEED DEEM DEEP
DEER DEFY DELI DEMO DENS DENT DENY DESK DIAL DICE DIED DIES DIET DIGS DIME DIMS DINE DIPS DIRE DIRT
DISC DISH DISK DIVE DOCK DOES DOGS DOLL DOME DONE DOOM DOOR DOSE DOTE DOTS DOVE DOWN DOZE DRAB DRAG
DRAW DREW DRIP DROP DRUG DRUM DUAL DUCK DUCT DUDE DUEL DUES DUET DUKE DULL DULY DUMB DUMP DUNE DUNK
DUSK DUST DUTY DYED DYES EACH EARL EARN EARS EASE EAST EASY EATS ECHO EDGE EDGY EDIT EELS EGGS EGOS
ELKS ELMS ELSE EMIT ENDS ENVY EPIC ERAS EVEN EVER EVES EVIL EXAM EXIT EYED EYES FACE FACT FADE FADS
FAIL FAIR FAKE FALL FAME FANG FANS FARE FARM FAST FATE FATS FAWN FEAR FEAT FEED FEEL FEES FEET FELL
FELT FERN FEUD FIBS FIGS FILE FILL FILM FIND FINE FINS FIRE FIRM FIRS FISH FIST FITS FIVE FIZZ FLAG
FLAP FLAT FLAW FLEA FLED FLEE FLEW FLEX FLIP FLIT FLOP FLOW FOAL FOAM FOES FOGS FOIL FOLD FOLK FOND
FONT FOOD FOOL FOOT FORD FORK FORM FORT FOUL FOUR FOWL FRAY FREE FRET FROG FROM FUEL FULL FUME FUND
FURS FURY FUSE FUSS FUZZ GAGS GAIN GALA GALE GAME GANG GAPE GAPS GASH GASP GATE GAVE GAZE GEAR GEEK
GELS GEMS GENE GERM GETS GIFT GIGS GILL GINS GIRL GIVE GLAD GLEE GLOW GLUE GLUM GNAT GNAW GOAL GOAT
GODS GOES GOLD GOLF GONE GONG GOOD GOOF GOWN GRAB GRAM GRAY GREW GREY GRID GRIM GRIN GRIP GRIT GROW
GRUB GULF GULL GULP GUMS GUNS GURU GUSH GUST GUTS GUYS GYMS HACK HAIL HAIR HALF HALL HALO HALT HAMS
HAND HANG HARD HARE HARM HARP HASH HATE HATS HAUL HAVE HAWK HAZE HAZY HEAD HEAL HEAP HEAR HEAT HEED
HEEL HEIR HELD HELL HELM HELP HEMS HENS HERB HERD HERE HERO HERS HIDE HIGH HIKE HILL HILT HINT HIPS
HIRE HISS HITS HIVE HOAX HOES HOGS HOLD HOLE HOLY HOME HONE HONK HOOD HOOF HOOK HOOP HOOT HOPE HOPS
HORN HOSE HOST HOUR HOWL HUBS HUES HUGE HUGS HULK HULL HUMP HUMS HUNG HUNK HUNT HURL HURT HUSH HUSK
HUTS HYMN HYPE ICED ICES ICON IDEA IDLE IDOL ILLS IMPS INCH INFO INKS INKY INNS INTO IRIS IRON ISLE
ITCH ITEM JABS JACK JADE JAIL JAMS JARS JAWS JAYS JAZZ JEEP JEER JERK JEST JETS JIGS JINX JOBS JOGS
JOIN JOKE JOLT JOTS JOYS JUDO JUGS JUMP JUNK JURY JUST KALE KEEL KEEN KEEP KEGS KELP KEPT KEYS KICK
KIDS KILL KILN KILO KILT KIND KING KISS KITE KITS KIWI KNEE KNEW KNIT KNOB KNOT KNOW LABS LACE LACK
LACY LADS LADY LAGS LAID LAIR LAKE LAMB LAME LAMP LAND LANE LAPS LARD LARK LASH LAST LATE LAVA LAWN
LAWS LAYS LAZY LEAD LEAF LEAK LEAN LEAP LEEK LEFT LEGS LEND LENS LENT LESS LETS LIAR LICE LICK LIDS
LIED LIES LIFE LIFT LIKE LILY LIMB LIME LIMP LINE LINK LINT LION LIPS LISP LIST LIVE LOAD LOAF LOAN
LOBE LOCK LOFT LOGO LOGS LONE LONG LOOK LOOM LOOP LOOT LORD LORE LOSE LOSS LOST LOTS LOUD LOVE LOWS
LUCK LULL LUMP LUNG LURE LURK LUSH LUTE MADE MAID MAIL MAIN MAKE MALE MALL MALT MANE MANS MANY MAPS
MARE MARK MASH MASK MASS MAST MATE MATH MATS MAZE MEAL MEAN MEAT MEEK MEET MELT MEMO MEND MENU MEOW
MERE MESH MESS MICE MILD MILE MILK MILL MIME MIND MINE MINI MINK MINT MISS MIST MITE MITT MOAN MOAT
MOBS MOCK MODE MOLD MOLE MOMS MONK MOOD MOON MOOR MOPE MOPS MORE MOSS MOST MOTH MOVE MOWS MUCH MUCK
MUGS MULE MUMS MUSE MUSH MUST MUTE MUTT MYTH NABS NAGS NAIL NAME NAPE NAPS NAVY NEAR NEAT NECK NEED
NEON NERD NEST NETS NEWS NEWT NEXT NICE NICK NINE NIPS NODE NODS NONE NOOK NOON NORM NOSE NOSY NOTE
NOUN NUMB NUNS NUTS OAKS OARS OATH OATS OBEY OBOE ODDS ODOR OGRE OILS OILY OINK OKAY OMEN OMIT ONCE
ONES ONLY ONTO OOZE OPAL OPEN OPTS ORAL ORBS ORES OUCH OURS OUTS OVAL OVEN OVER OWED OWES OWLS OWNS
OXEN PACE PACK PACT PADS PAGE PAID PAIL PAIN PAIR PALE PALM PALS PANE PANG PANS PANT PARK PART PASS
PAST PATH PATS PAVE PAWN PAWS PAYS PEAK PEAL PEAR PEAS PEAT PECK PEEK PEEL PEEP PEER PEGS PELT PENS
PERK PEST PETS PEWS PICK PIER PIES PIGS PIKE PILE PILL PINE PING PINK PINS PINT PIPE PITS PITY PLAN
PLAY PLEA PLOD PLOP PLOT PLOW PLOY PLUG PLUM PLUS PODS POEM POET POKE POLE POLL POLO POND PONY POOL
POOR POPE POPS PORE PORK PORT POSE POSH POST POTS POUR POUT PRAM PRAY PREY PRIM PROD PROM PROP PROS
PUBS PUCK PUFF PULL PULP PUMA PUMP PUNK PUNS PUNT PUNY PUPS PURE PURR PUSH PUTS PUTT QUIT QUIZ RACE
RACK RAFT RAGE RAGS RAID RAIL RAIN RAKE RAMP RAMS RANG RANK RANT RAPS RARE RASH RATE RATS RAVE RAYS
READ REAL REAP REAR REDO REDS REED REEF REEK REEL REIN RELY RENT REST RIBS RICE RICH RIDE RIDS RIFT
RIGS RIMS RIND RING RINK RIOT RIPE RIPS RISE RISK RITE ROAD ROAM ROAR ROBE ROBS ROCK RODE RODS ROLE
ROLL ROMP ROOF ROOK ROOM ROOT ROPE ROSE ROSY ROTS ROWS RUBS RUBY RUDE RUGS RUIN RULE RUMS RUNG RUNS
RUNT RUSE RUSH RUST RUTS SACK SAFE SAGA SAGE SAGS SAID SAIL SAKE SALE SALT SAME SAND SANE SANG SANK
SAPS SASH SAVE SAWS SAYS SCAB SCAM SCAN SCAR SEAL SEAM SEAR SEAS SEAT SEED SEEK SEEM SEEN SEEP SEES
SELF SELL SEND SENT SETS SEWN SEWS SHED SHIN SHIP SHOE SHOO SHOP SHOT SHOW SHUN SHUT SICK SIDE SIFT
SIGH SIGN SILK SILL SILO SILT SING SINK SINS SIPS SIRS SITE SITS SIZE SKID SKIM SKIN SKIP SKIS SKIT
SLAB SLAM SLAP SLAT SLAY SLED SLID SLIM SLIP SLIT SLOB SLOP SLOT SLOW SLUG SLUM SLUR SMOG SMUG SNAG
SNAP SNIP SNOB SNOW SNUB SNUG SOAK SOAP SOAR SOBS SOCK SODA SOFA SOFT SOIL SOLD SOLE SOLO SOME SONG
SONS SOON SOOT SORE SORT SOUL SOUP SOUR SOWN SOWS SPAM SPAN SPAR SPAS SPAT SPED SPIN SPIT SPOT SPUD
SPUN SPUR STAB STAG STAR STAY STEM STEP STEW STIR STOP STOW STUB STUD STUN SUBS SUCH SUCK SUDS SUED
SUES SUIT SULK SUMS SUNG SUNK SUNS SURE SURF SWAB SWAM SWAN SWAP SWAT SWAY SWIM SWUM TABS TACK TACO
TACT TAGS TAIL TAKE TALE TALK TALL TAME TANG TANK TANS TAPE TAPS TARS TART TASK TAUT TAXI TEAK TEAL
TEAM TEAR TEAS TECH TEEN TEES TELL TEND TENS TENT TERM TEST TEXT THAN THAT THAW THEM THEN THEY THIN
THIS THUD THUG THUS TICK TIDE TIDY TIED TIER TIES TILE TILL TILT TIME TINS TINT TINY TIPS TIRE TOAD
TOES TOFU TOGA TOIL TOLD TOLL TOMB TONE TONS TOOK TOOL TOOT TOPS TORE TORN TOSS TOTE TOTS TOUR TOWN
TOWS TOYS TRAM TRAP TRAY TREE TREK TRIM TRIO TRIP TROD TROT TRUE TUBA TUBE TUBS TUCK TUFT TUGS TUNA
TUNE TURF TURN TUSK TUTU TWIG TWIN TWOS TYPE TYPO UGLY UNDO UNIT UPON URGE URNS USED USER USES VAIN
VANE VANS VARY VASE VAST VATS VEAL VEER VEIL VEIN VENT VERB VERY VEST VETO VETS VIBE VICE VIEW VILE
VINE VISA VOID VOLT VOTE VOWS WADE WAFT WAGE WAGS WAIL WAIT WAKE WALK WALL WAND WANE WANT WARD WARM
WARN WARP WARS WART WARY WASH WASP WATT WAVE WAVY WAXY WAYS WEAK WEAR WEBS WEDS WEED WEEK WEEP WELD
WELL WENT WEPT WERE WEST WETS WHAM WHAT WHEN WHIM WHIP WHOM WICK WIDE WIFE WIGS WILD WILL WILT WILY
WIMP WIND WINE WING WINK WINS WIPE WIRE WIRY WISE WISH WISP WITH WITS WOES WOKE WOKS WOLF WOMB WOOD
WOOF WOOL WORD WORE WORK WORM WORN WOVE WOWS WRAP WREN YAKS YAMS YANK YAPS YARD YARN YAWN YEAH YEAR
YELL YELP YEWS YOGA YOKE YOLK YOUR ZANY ZAPS ZEAL ZERO ZEST ZINC ZIPS ZONE ZOOM ZOOS

ABBEY ABIDE ABODE ABORT ABOUT ABOVE ABUSE ABYSS ACHED ACHES ACIDS ACORN ACRES ACTED ACTOR ACUTE
ADAPT ADDED ADDER ADEPT ADMIT ADOPT ADORE ADORN ADULT AFTER AGAIN AGENT AGILE AGING AGONY AGREE
AHEAD AIDED AIDES AIMED AIRED AISLE ALARM ALBUM ALERT ALGAE ALIAS ALIBI ALIEN ALIGN ALIKE ALIVE
ALLEY ALLOT ALLOW ALLOY ALOES ALOFT ALONE ALONG ALOOF ALOUD ALPHA ALTAR ALTER ALTOS AMAZE AMBER
AMBLE AMEND AMISS AMONG AMPLE AMUSE ANGEL ANGER ANGLE ANGRY ANKLE ANNEX ANNOY ANVIL APART APPLE
APPLY APRON AREAS ARENA ARGUE ARIAS ARISE ARMED ARMOR AROMA AROSE ARRAY ARROW ARSON ASHEN ASHES
ASIDE ASKED ASPEN ASSET ATLAS ATOMS ATONE ATTIC AUDIO AUDIT AUNTS AURAS AUTOS AVAIL AVERT AVOID
AWAIT AWAKE AWARD AWARE AWFUL AWOKE AXLES BABES BACKS BACON BADGE BADLY BAGEL BAGGY BAILS BAITS
BAKED BAKER BAKES BALES BALLS BALMS BALMY BANDS BANGS BANJO BANKS BARBS BARDS BARED BARES BARGE
BARKS BARNS BARON BASED BASES BASIC BASIL BASIN BASIS BASKS BASTE BATCH BATHE BATHS BATON BEACH
BEADS BEADY BEAKS BEAMS BEANS BEARD BEARS BEAST BEATS BEECH BEEPS BEERS BEETS BEGAN BEGIN BEGUN
BEIGE BEING BELCH BELLS BELLY BELOW BELTS BENCH BENDS BERET BERRY BERTH BIBLE BIKER BIKES BILLS
BINDS BINGE BINGO BIRCH BIRDS BIRTH BISON BITES BLACK BLADE BLAME BLAND BLANK BLARE BLAST BLAZE
BLEAK BLEAT BLEED BLEEP BLEND BLESS BLIMP BLIND BLINK BLIPS BLISS BLITZ BLOAT BLOBS BLOCK BLOGS
BLOKE BLOND BLOOD BLOOM BLOTS BLOWN BLOWS BLUES BLUFF BLUNT BLURB BLURS BLURT BLUSH BOARD BOARS
BOAST BOATS BOGUS BOILS BOLTS BOMBS BONDS BONES BONUS BOOED BOOKS BOOMS BOOST BOOTH BOOTS BORED
BORES BORNE BOSSY BOTCH BOUGH BOUND BOUTS BOWED BOWLS BOXED BOXER BOXES BRACE BRAGS BRAID BRAIN
BRAKE BRAND BRASH BRASS BRATS BRAVE BRAVO BRAWL BRAWN BREAD BREAK BREED BREWS BRIBE BRICK BRIDE
BRIEF BRIMS BRINE BRING BRINK BRISK BROAD BROIL BROKE BROOD BROOK BROOM BROTH BROWN BROWS BRUNT
BRUSH BRUTE BUCKS BUDDY BUDGE BUGGY BUGLE BUILD BUILT BULBS BULGE BULKY BULLS BULLY BUMPS BUMPY
BUNCH BUNKS BUNNY BUOYS BURLY BURNS BURNT BURPS BURST BUSES BUSHY BUSTS BUYER BYTES CABIN CABLE
CACHE CACTI CADET CAFES CAGED CAGES CAKED CAKES CALLS CALMS CAMEL CAMEO CAMPS CANAL CANDY CANES
CANOE CAPER CAPES CARAT CARDS CARED CARES CARGO CAROL CARPS CARRY CARTS CARVE CASES CASTS CATCH
CATER CAUSE CAVED CAVES CEASE CEDAR CELLO CELLS CENTS CHAIN CHAIR CHALK CHAMP CHANT CHAOS CHAPS
CHARM CHART CHASE CHASM CHATS CHEAP CHEAT CHECK CHEEK CHEEP CHEER CHEFS CHESS CHEST CHEWS CHEWY
CHICK CHIEF CHILD CHILI CHILL CHIME CHIMP CHINA CHINS CHIPS CHIRP CHIVE CHOIR CHOKE CHOMP CHOPS
CHORD CHORE CHOSE CHUCK CHUGS CHUMS CHUNK CHURN CHUTE CIDER CIGAR CINCH CITED CITES CIVIC CIVIL
CLAIM CLAMP CLAMS CLANG CLANK CLANS CLAPS CLASH CLASP CLASS CLAWS CLAYS CLEAN CLEAR CLEAT CLERK
CLICK CLIFF CLIMB CLING CLINK CLIPS CLOAK CLOCK CLOGS CLONE CLOSE CLOTH CLOTS CLOUD CLOUT CLOVE
CLOWN CLUBS CLUCK CLUES CLUMP CLUNG COACH COALS COAST COATS COBRA COCOA CODED CODES COILS COINS
COLAS COLDS COLON COLOR COLTS COMBS COMES COMET COMFY COMIC COMMA CONDO CONES COOKS COOLS COOPS
COPES CORAL CORDS CORES CORKS CORNS CORNY COSTS COUCH COUGH COULD COUNT COURT COVER COVES COVET
COWER CRABS CRACK CRAFT CRAMP CRAMS CRANE CRANK CRASH CRATE CRAVE CRAWL CRAZE CRAZY CREAK CREAM
CREED CREEK CREEP CREPE CREPT CREST CREWS CRIBS CRIED CRIES CRIME CRISP CROAK CROCK CROOK CROPS
CROSS CROWD CROWN CROWS CRUDE CRUEL CRUMB CRUSH CRUST CRYPT CUBED CUBES CUBIC CUFFS CULTS CURBS
CURDS CURED CURES CURLS CURLY CURRY CURSE CURVE CYCLE CYNIC DADDY DAILY DAIRY DAISY DAMES DAMPS
DANCE DANDY DARED DARES DARNS DARTS DATED DATES DAWNS DAZED DAZES DEALS DEALT DEANS DEARS DEATH
DEBIT DEBTS DEBUG DEBUT DECAY DECKS DECOR DECOY DEEDS DEEMS DEFER DEITY DELAY DELIS DELTA DELVE
DEMON DEMOS DENIM DENSE DENTS DEPOT DEPTH DERBY DESKS DETER DEVIL DIALS DIARY DICED DIETS DIGIT
DIMES DIMLY DINED DINER DINES DINGO DINGY DIRTY DISCO DISCS DISKS DITCH DITTO DIVED DIVER DIVES
DIZZY DOCKS DODGE DOING DOLLS DOLLY DOMES DONOR DONUT DOOMS DOORS DOSES DOTED DOTES DOUBT DOUGH
DOUSE DOVES DOWEL DOWNS DOZED DOZEN DOZES DRAFT DRAGS DRAIN DRAKE DRAMA DRANK DRAPE DRAWL DRAWN
DRAWS DREAD DREAM DREGS DRESS DRIED DRIER DRIES DRIFT DRILL DRINK DRIPS DRIVE DRONE DROOL DROOP
DROPS DROVE DROWN DRUGS DRUMS DRUNK DRYER DUCKS DUCTS DUDES DUELS DUETS DUKES DULLS DUMMY DUMPS
DUNCE DUNES DUNKS DUSTS DUSTY DUVET DWARF DWELL DYING EAGER EAGLE EARLS EARLY EARNS EARTH EASED
EASEL EASES EATEN EATER EAVES EBONY EDGED EDGES EDITS EERIE EIGHT EJECT ELBOW ELDER ELECT ELITE
ELOPE ELUDE ELVES EMAIL EMBED EMBER EMITS EMPTY ENACT ENDED ENEMY ENJOY ENSUE ENTER ENTRY ENVOY
EPICS EQUAL EQUIP ERASE ERECT ERODE ERROR ERUPT ESSAY ETHIC EVADE EVENS EVENT EVERY EVICT EVILS
EVOKE EXACT EXALT EXAMS EXCEL EXERT EXILE EXIST EXITS EXPEL EXTRA FABLE FACED FACES FACET FACTS
FADED FADES FAILS FAINT FAIRS FAIRY FAITH FAKED FAKES FALLS FALSE FAMED FANCY FANGS FARCE FARED
FARES FARMS FASTS FATAL FATED FATES FATTY FAULT FAVOR FAWNS FEARS FEAST FEATS FEEDS FEELS FELLS
FELTS FENCE FERAL FERNS FERRY FETCH FEUDS FEVER FEWER FIBER FIELD FIEND FIERY FIFTH FIFTY FIGHT
FILED FILES FILLS FILMS FILTH FINAL FINCH FINDS FINED FINER FINES FIRED FIRES FIRMS FIRST FISHY
FISTS FIVES FIXED FIXES FIZZY FJORD FLAGS FLAIL FLAIR FLAKE FLAKY FLAME FLANK FLAPS FLARE FLASH
FLASK FLATS FLAWS FLEAS FLECK FLEES FLEET FLESH FLICK FLIER FLIES FLING FLINT FLIPS FLIRT FLITS
FLOAT FLOCK FLOOD FLOOR FLOPS FLORA FLOSS FLOUR FLOWN FLOWS FLUFF FLUID FLUKE FLUNG FLUNK FLUSH
FLUTE FLYER FOALS FOAMS FOAMY FOCAL FOCUS FOGGY FOILS FOLDS FOLKS FOLLY FONTS FOODS FOOLS FORCE
FORDS FORGE FORKS FORMS FORTH FORTS FORTY FORUM FOULS FOUND FOURS FOWLS FOYER FRAIL FRAME FRANK
FRAUD FRAYS FREAK FREED FREES FRESH FRETS FRIAR FRIED FRIES FRILL FRISK FROCK FROGS FRONT FROST
FROTH FROWN FROZE FRUIT FUDGE FUELS FULLY FUMED FUMES FUNDS FUNGI FUNKY FUNNY FURRY FUSED FUSES
FUSSY FUZZY GAINS GALAS GALES GAMER GAMES GANGS GAPED GAPES GASPS GATED GATES GAUDY GAUGE GAUNT
GAUZE GAVEL GAZED GAZES GEARS GECKO GEEKS GEESE GENES GENIE GENRE GERMS GHOST GHOUL GIANT GIDDY
GIFTS GILLS GIRLS GIRTH GIVEN GIVER GIVES GLADE GLAND GLARE GLASS GLAZE GLEAM GLEAN GLIDE GLINT
GLOAT GLOBE GLOOM GLORY GLOSS GLOVE GLOWS GLUED GLUES GNATS GNAWS GNOME GOALS GOATS GOING GOLDS
GONGS GOODS GOOEY GOOFS GOOFY GOOSE GORGE GOUGE GOURD GOWNS GRABS GRACE GRADE GRAFT GRAIN GRAMS
GRAND GRANT GRAPE GRAPH GRASP GRASS GRATE GRAVE GRAVY GRAYS GRAZE GREAT GREED GREEN GREET GREYS
GRIDS GRIEF GRILL GRIME GRIMY GRIND GRINS GRIPE GRIPS GRITS GROAN GROOM GROSS GROUP GROUT GROVE
GROWL GROWN GROWS GRUBS GRUEL GRUFF GRUNT GUARD GUAVA GUESS GUEST GUIDE GUILD GUILT GUISE GULFS
GULLS GULLY GULPS GUMMY GUPPY GURUS GUSTO GUSTS GUSTY HABIT HACKS HAILS HAIRS HAIRY HALLS HALOS
HALTS HALVE HANDS HANDY HANGS HAPPY HARDY HARES HARMS HARPS HARSH HASTE HASTY HATCH HATED HATES
HAULS HAUNT HAVEN HAVOC HAWKS HAZEL HEADS HEALS HEAPS HEARD HEARS HEART HEATH HEATS HEAVE HEAVY
HEDGE HEEDS HEELS HEFTY HEIRS HEIST HELLO HELMS HELPS HENCE HERBS HERDS HERON HIDES HIGHS HIKED
HIKER HIKES HILLS HILLY HILTS HINGE HINTS HIPPO HIRED HIRES HITCH HIVES HOARD HOBBY HOIST HOLDS
HOLES HOLLY HOMES HONED HONES HONEY HONKS HONOR HOODS HOOFS HOOKS HOOPS HOOTS HOPED HOPES HORDE
HORNS HORSE HOSED HOSES HOSTS HOTEL HOTLY HOUND HOURS HOUSE HOVEL HOVER HOWLS HULKS HULLS HUMAN
HUMID HUMOR HUMPS HUNCH HUNKS HUNTS HURLS HURRY HURTS HUSKS HUSKY HUTCH HYENA HYMNS HYPES ICING
ICONS IDEAL IDEAS IDIOM IDIOT IDLED IDLES IDOLS IGLOO IMAGE IMPLY INBOX INCUR INDEX INEPT INERT
INFER INKED INLET INNER INPUT INTRO IRATE IRONS IRONY ISLES ISSUE ITCHY ITEMS IVORY JACKS JADED
JADES JAILS JAUNT JAZZY JEANS JEEPS JEERS JELLY JERKS JERKY JESTS JETTY JEWEL JIFFY JOINS JOINT
JOKED JOKER JOKES JOLLY JOLTS JOUST JUDGE JUICE JUICY JUMBO JUMPS JUMPY JUROR KARMA KAYAK KEBAB
KEELS KEEPS KHAKI KICKS KILLS KILNS KILOS KILTS KINDS KINGS KIOSK KITES KITTY KIWIS KNACK KNEAD
KNEEL KNEES KNELT KNIFE KNITS KNOBS KNOCK KNOTS KNOWN KNOWS KOALA LABEL LABOR LACED LACES LACKS
LADEN LADLE LAGER LAIRS LAKES LAMBS LAMPS LANCE LANDS LANES LANKY LAPEL LAPSE LARGE LARKS LARVA
LASER LASSO LASTS LATCH LATER LATTE LAUGH LAWNS LAYER LEADS LEAFY LEAKS LEAKY LEANS LEAPS LEAPT
LEARN LEASE LEASH LEAST LEAVE LEDGE LEECH LEEKS LEGAL LEMON LEMUR LENDS LEVEL LEVER LIARS LICKS
LIFTS LIGHT LIKED LIKES LILAC LIMBO LIMBS LIMES LIMIT LIMPS LINED LINEN LINER LINES LINGO LINKS
LIONS LISPS LISTS LITER LIVED LIVER LIVES LIVID LLAMA LOADS LOANS LOATH LOBBY LOBES LOCAL LOCKS
LODGE LOFTS LOFTY LOGIC LOGOS LONER LONGS LOOKS LOOMS LOOPS LOOSE LOOTS LORDS LORRY LOSER LOSES
LOTUS LOUSE LOUSY LOVED LOVER LOVES LOWER LOWLY LOYAL LUCID LUCKY LULLS LUMPS LUMPY LUNAR LUNCH
LUNGE LUNGS LURCH LURED LURES LURKS LUTES LYING LYRIC MACAW MADAM MADLY MAGIC MAGMA MAIDS MAILS
MAINS MAIZE MAJOR MAKER MAKES MALES MALLS MALTS MANES MANGO MANIA MANIC MANLY MANOR MAPLE MARCH
MARES MARKS MARRY MARSH MASKS MASON MASTS MATCH MATED MATES MATHS MAUVE MAYBE MAYOR MAZES MEALS
MEANS MEANT MEATS MEATY MEDAL MEDIA MEDIC MEETS MELON MELTS MEMOS MENDS MENUS MEOWS MERCY MERGE
MERIT MERRY MESSY METAL METER METRO MIDST MIGHT MILES MILKS MILKY MILLS MIMED MIMES MIMIC MINCE
MINDS MINED MINER MINES MINIS MINKS MINOR MINTS MINTY MINUS MIRTH MISER MISTS MISTY MITES MITTS
MIXED MIXER MIXES MOANS MOATS MOCKS MODEL MODEM MODES MOIST MOLAR MOLDS MOLDY MOLES MOMMY MONEY
MONKS MONTH MOODS MOODY MOONS MOORS MOOSE MOPED MOPES MORAL MOSSY MOTEL MOTHS MOTIF MOTOR MOTTO
MOUND MOUNT MOURN MOUSE MOUTH MOVED MOVER MOVES MOVIE MOWED MOWER MUCKY MUDDY MULCH MULES MUMMY
MUNCH MURAL MURKY MUSED MUSES MUSHY MUSIC MUSTY MUTED MUTES MUTTS MYTHS NACHO NAILS NAIVE NAKED
NAMED NAMES NANNY NAPES NASAL NASTY NAVAL NAVEL NEARS NECKS NEEDS NEEDY NEIGH NERDS NERDY NERVE
NESTS NEVER NEWER NEWLY NEWTS NICER NICHE NICKS NIECE NIFTY NIGHT NINES NINJA NINTH NOBLE NOBLY
NODES NOISE NOISY NOMAD NOOKS NORMS NORTH NOSED NOSES NOTCH NOTED NOTES NOUNS NOVEL NUDGE NUMBS
NURSE NUTTY NYLON NYMPH OASIS OATHS OBEYS OBOES OCCUR OCEAN ODDLY ODORS OFFER OFTEN OGRES OILED
OINKS OKAYS OLDER OLIVE OMEGA OMENS OMITS ONION ONSET OOZED OOZES OPALS OPENS OPERA OPTED OPTIC
ORBIT ORDER ORGAN OTHER OTTER OUGHT OUNCE OUTDO OUTER OVALS OVENS OVERT OWING OWNED OWNER OXIDE
OZONE PACED PACES PACKS PACTS PAGAN PAGED PAGER PAGES PAILS PAINS PAINT PAIRS PALED PALER PALES
PALMS PANDA PANEL PANES PANGS PANIC PANSY PANTS PAPER PARKA PARKS PARTS PARTY PASTA PASTE PASTY
PATCH PATHS PATIO PATTY PAUSE PAVED PAVES PAWNS PAYER PEACE PEACH PEAKS PEALS PEARL PEARS PECAN
PECKS PEDAL PEEKS PEELS PEEPS PEERS PELTS PENNY PEONY PERCH PERIL PERKS PERKY PESKY PESTO PESTS
PETAL PETTY PHASE PHONE PHONY PHOTO PIANO PICKS PICKY PIECE PIERS PIETY PIGGY PIKES PILED PILES
PILLS PILOT PINCH PINED PINES PINGS PINKS PINKY PINTS PIOUS PIPED PIPER PIPES PITCH PIVOT PIXEL
PIXIE PIZZA PLACE PLAID PLAIN PLAIT PLANE PLANK PLANS PLANT PLATE PLAYS PLAZA PLEAD PLEAS PLEAT
PLODS PLOPS PLOTS PLOWS PLOYS PLUCK PLUGS PLUMB PLUME PLUMP PLUMS PLUSH POACH POEMS POETS POINT
POISE POKED POKER POKES POLAR POLES POLKA POLLS PONDS POOLS POPES POPPY PORCH PORED PORES PORTS
POSED POSER POSES POSSE POSTS POTTY POUCH POUND POURS POUTS POWER PRAMS PRANK PRAWN PRAYS PREEN
PRESS PREYS PRICE PRICK PRIDE PRIED PRIES PRIME PRINT PRIOR PRISM PRIZE PROBE PRODS PROMS PRONE
PRONG PROOF PROPS PROSE PROUD PROVE PROWL PROXY PRUNE PSALM PUCKS PUFFS PUFFY PULLS PULPS PULSE
PUMAS PUMPS PUNCH PUNKS PUNTS PUPIL PUPPY PUREE PURER PURGE PURRS PURSE PUSHY PUTTS PUTTY QUACK
QUAIL QUAKE QUALM QUART QUEEN QUELL QUERY QUEST QUEUE QUICK QUIET QUILL QUILT QUIRK QUITE QUITS
QUOTA QUOTE RABBI RABID RACED RACER RACES RACKS RADAR RADIO RAFTS RAGED RAGES RAIDS RAILS RAINS
RAINY RAISE RAKED RAKES RALLY RAMPS RANCH RANGE RANKS RANTS RAPID RARER RASPY RATED RATES RATIO
RAVED RAVEN RAVES RAZOR REACH REACT READS READY REALM REAPS REARS REBEL RECAP RECUR REEDS REEFS
REEKS REELS REFER REGAL REHAB REIGN REINS RELAX RELAY RELIC REMIX RENEW RENTS REPAY REPEL REPLY
RERUN RESET RESIN RESTS RETRO RETRY REUSE REVEL RHINO RHYME RIDER RIDES RIDGE RIFLE RIFTS RIGHT
RIGID RIGOR RINDS RINGS RINKS RINSE RIOTS RIPEN RIPER RISEN RISER RISES RISKS RISKY RITES RIVAL
RIVER RIVET ROACH ROADS ROAMS ROARS ROAST ROBED ROBES ROBIN ROBOT ROCKS ROCKY RODEO ROGUE ROLES
ROLLS ROMPS ROOFS ROOKS ROOMS ROOMY ROOST ROOTS ROPED ROPES ROSES ROTOR ROUGE ROUGH ROUND ROUSE
ROUTE ROVER ROWDY ROWED ROWER ROYAL RUDDY RUDER RUGBY RUINS RULED RULER RULES RUMOR RUNGS RUNNY
RUNTS RURAL RUSES RUSTS RUSTY SACKS SADLY SAFER SAFES SAGAS SAGES SAILS SAINT SAKES SALAD SALES
SALON SALSA SALTS SALTY SALVE SANDS SANDY SANER SASSY SATIN SAUCE SAUCY SAUNA SAVED SAVER SAVES
SAVOR SAVVY SAWED SCABS SCALD SCALE SCALP SCALY SCAMP SCAMS SCANS SCANT SCARE SCARF SCARS SCARY
SCENE SCENT SCOFF SCOLD SCONE SCOOP SCOOT SCOPE SCORE SCORN SCOUR SCOUT SCOWL SCRAM SCRAP SCREW
SCRUB SCUBA SCUFF SEALS SEAMS SEARS SEATS SEDAN SEEDS SEEDY SEEKS SEEMS SEEPS SEIZE SELLS SENDS
SENSE SERUM SERVE SETUP SEVEN SEVER SEWED SEWER SHACK SHADE SHADY SHAFT SHAKE SHAKY SHALE SHALL
SHAME SHAPE SHARD SHARE SHARK SHARP SHAVE SHAWL SHEAF SHEAR SHEDS SHEEN SHEEP SHEER SHEET SHELF
SHELL SHIFT SHINE SHINS SHINY SHIPS SHIRE SHIRK SHIRT SHOAL SHOCK SHOES SHONE SHOOK SHOOS SHOOT
SHOPS SHORE SHORT SHOTS SHOUT SHOVE SHOWN SHOWS SHOWY SHRED SHREW SHRUB SHRUG SHUNS SHUSH SHUTS
SHYLY SIDES SIEGE SIEVE SIFTS SIGHS SIGHT SIGNS SILKS SILKY SILLS SILLY SILOS SINCE SINEW SINGE
SINGS SINKS SIREN SITES SIXES SIXTH SIXTY SIZED SIZES SKATE SKIDS SKIED SKIER SKIES SKILL SKIMP
SKIMS SKINS SKIPS SKIRT SKITS SKULK SKULL SKUNK SLABS SLACK SLAIN SLAMS SLANG SLANT SLAPS SLASH
SLATE SLATS SLAVE SLAYS SLEDS SLEEK SLEEP SLEET SLEPT SLICE SLICK SLIDE SLIME SLIMS SLIMY SLING
SLINK SLIPS SLITS SLOBS SLOPE SLOPS SLOSH SLOTH SLOTS SLOWS SLUGS SLUMP SLUMS SLUNG SLURP SLURS
SLUSH SLYLY SMACK SMALL SMART SMASH SMEAR SMELL SMELT SMILE SMIRK SMITH SMOCK SMOKE SMOKY SNACK
SNAGS SNAIL SNAKE SNAPS SNARE SNARL SNEAK SNEER SNIDE SNIFF SNIPE SNIPS SNOBS SNOOP SNORE SNORT
SNOUT SNOWS SNOWY SNUBS SNUCK SNUFF SOAKS SOAPS SOAPY SOARS SOBER SOCKS SODAS SOFAS SOGGY SOILS
SOLAR SOLES SOLID SOLOS SOLVE SONAR SONGS SONIC SOOTY SORES SORRY SORTS SOULS SOUND SOUPS SOURS
SOUTH SOWED SPACE SPADE SPAMS SPANS SPARE SPARK SPARS SPASM SPATS SPAWN SPEAK SPEAR SPECK SPECS
SPEED SPELL SPELT SPEND SPENT SPICE SPICY SPIED SPIES SPIKE SPIKY SPILL SPILT SPINE SPINS SPINY
SPIRE SPITE SPITS SPLAT SPLIT SPOIL SPOKE SPOOF SPOOK SPOOL SPOON SPORE SPORT SPOTS SPOUT SPRAY
SPREE SPRIG SPUDS SPURN SPURS SPURT SQUAD SQUAT SQUID STABS STACK STAFF STAGE STAGS STAIN STAIR
STAKE STALE STALK STALL STAMP STAND STANK STARE STARK STARS START STASH STATE STAVE STAYS STEAK
STEAL STEAM STEED STEEL STEEP STEER STEMS STEPS STERN STEWS STICK STIFF STILL STILT STING STINK
STINT STIRS STOCK STOIC STOKE STOLE STOMP STONE STONY STOOD STOOL STOOP STOPS STORE STORK STORM
STORY STOUT STOVE STOWS STRAP STRAW STRAY STRIP STRUM STRUT STUBS STUCK STUDS STUDY STUFF STUMP
STUNG STUNK STUNS STUNT STYLE SUAVE SUCKS SUEDE SUGAR SUING SUITE SUITS SULKS SULKY SUNNY SUPER
SURFS SURGE SURLY SUSHI SWABS SWAMP SWANS SWAPS SWARM SWATS SWAYS SWEAR SWEAT SWEEP SWEET SWELL
SWEPT SWIFT SWIMS SWINE SWING SWIPE SWIRL SWISH SWOON SWOOP SWORD SWORE SWORN SWUNG SYRUP TABBY
TABLE TABOO TACKS TACKY TACOS TAFFY TAILS TAINT TAKEN TAKER TAKES TALES TALKS TALLY TALON TAMED
TAMER TAMES TANGO TANGS TANGY TANKS TAPED TAPER TAPES TARDY TAROT TARTS TASKS TASTE TASTY TAUNT
TAWNY TAXED TAXES TAXIS TEACH TEALS TEAMS TEARS TEARY TEASE TECHS TEDDY TEENS TEETH TELLS TEMPO
TEMPT TENDS TENOR TENSE TENTH TENTS TEPID TERMS TERSE TESTS TEXTS THANK THAWS THEFT THEIR THEME
THERE THESE THICK THIEF THIGH THING THINK THINS THIRD THORN THOSE THREE THREW THROB THROW THUDS
THUGS THUMB THUMP THYME TIARA TICKS TIDAL TIDES TIERS TIGER TIGHT TILED TILES TILLS TILTS TIMED
TIMER TIMES TIMID TINGE TINNY TINTS TIPSY TIRED TIRES TITAN TITLE TOADS TOAST TODAY TOGAS TOILS
TOKEN TOLLS TOMBS TONED TONER TONES TONGS TONIC TOOLS TOOTH TOOTS TOPAZ TOPIC TORCH TORSO TOTAL
TOTEM TOTES TOUCH TOUGH TOURS TOWED TOWEL TOWER TOWNS TOXIC TOXIN TOYED TRACE TRACK TRACT TRADE
TRAIL TRAIN TRAIT TRAMP TRAMS TRAPS TRASH TRAWL TRAYS TREAD TREAT TREES TREKS TREND TRIAL TRIBE
TRICK TRIED TRIES TRILL TRIMS TRIOS TRIPE TRIPS TRITE TROLL TROOP TROTS TROUT TROVE TRUCE TRUCK
TRUER TRULY TRUNK TRUST TRUTH TUBAS TUBES TUCKS TUFTS TULIP TUMMY TUMOR TUNAS TUNED TUNER TUNES
TUNIC TURBO TURFS TURNS TUSKS TUTOR TUTUS TWANG TWEAK TWEED TWEET TWICE TWIGS TWINE TWINS TWIRL
TWIST TYING TYPED TYPES TYPOS UDDER ULCER ULTRA UNCLE UNCUT UNDER UNDID UNDUE UNFIT UNIFY UNION
UNITE UNITS UNITY UNLIT UNTIE UNTIL UNZIP UPEND UPPER UPSET URBAN URGED URGES USAGE USERS USHER
USING USUAL UTTER VAGUE VALET VALID VALOR VALUE VALVE VANES VAPOR VASES VAULT VEERS VEGAN VEILS
VEINS VENOM VENTS VENUE VERBS VERGE VERSE VESTS VEXED VIBES VICAR VICES VIDEO VIEWS VIGIL VIGOR
VILLA VINES VINYL VIOLA VIPER VIRAL VIRUS VISAS VISIT VISOR VISTA VITAL VIVID VIXEN VOCAL VODKA
VOGUE VOICE VOIDS VOLTS VOTED VOTER VOTES VOUCH VOWED VOWEL WACKY WADED WADER WADES WAFER WAFTS
WAGED WAGER WAGES WAGON WAILS WAIST WAITS WAIVE WAKEN WAKES WALKS WALLS WALTZ WANDS WANED WANES
WANTS WARDS WARES WARMS WARNS WARPS WARTS WASPS WASTE WATCH WATER WATTS WAVED WAVER WAVES WAXED
WAXES WEARS WEARY WEAVE WEDGE WEEDS WEEDY WEEKS WEEPS WEIGH WEIRD WELDS WELLS WHACK WHALE WHARF
WHEAT WHEEL WHERE WHICH WHIFF WHILE WHIMS WHINE WHIPS WHIRL WHISK WHITE WHOLE WHOOP WHOSE WICKS
WIDEN WIDER WIDOW WIDTH WIELD WILDS WILLS WILTS WIMPS WINCE WINCH WINDS WINDY WINES WINGS WINKS
WIPED WIPER WIPES WIRED WIRES WISER WISPS WISPY WITCH WITTY WIVES WOKEN WOMAN WOMBS WOMEN WOODS
WOODY WOOFS WOOLS WOOZY WORDS WORDY WORKS WORLD WORMS WORRY WORSE WORST WORTH WOULD WOUND WOVEN
WOWED WRAPS WRATH WREAK WRECK WRENS WRING WRIST WRITE WRONG WROTE WRUNG YACHT YANKS YARDS YARNS
YAWNS YEARN YEARS YEAST YELLS YELPS YIELD YODEL YOKES YOLKS YOUNG YOURS YOUTH YUCKY YUMMY ZEBRA
ZEROS ZESTY ZONED ZONES ZOOMS
