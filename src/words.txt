ACTOR AN BAA BABES BACK BAD BAG BAGS BAILS BAKED BAKER BAKES BALD BALER BALES BALK BALL BAN BAND
BANDS BANE BANG BANK BANS BANTERS BAP BAR BARD BARE BARES BARK BARS BARTERS BASE BASES BASK BASS BAT
BATCH BATS BATTER BATTERS BATTERY BAY BAYS BEACH BEADS BEAM BEAR BEARS BEAT BECK BED BEDS BEECH BEEF
BEEN BEEP BEEPS BEER BEES BEET BEG BEING BELCH BELL BELLS BELT BELTER BENCH BEND BENT BEST BETTER
BETTERS BIB BID BIG BIKER BIKES BILL BIN BIND BINDS BINS BIRD BIT BITTER BITTERS BOA BOAR BOAST BOAT
BOB BOG BOLD BOLT BOND BONK BOO BOOK BOOM BOON BOOR BOOS BOOT BOP BOUT BOW BOX BOY BOYS BRACE BRAKE
BRAT BRAVE BRAVO BRIBE BRIDE BRIDGE BRIDLE BRINE BRING BRINK BRINY BUCK BUD BUDGE BUDS BUG BUGS BULK BULL BUMS
BUNK BUNS BURY BUSS BUST BUTLER BUTTER BUTTERS BUY BUYS CAD CAFE CAGE CAGES CAKE CAKES CALL CAME CAN
CANE CANS CAP CAPE CARE CASE CASH CASK CAST CATCH CATS CAVE CAVES CAW CELL CELLS CHEEKS CHEEPS
CHEERS CHEERY CHEF CHEW CHOWS CLAN CLANK CLAYS CLEF CLERK CLICK COAST COAT COB COD COED COG COLA
COLD COLT COME CON COO COOK COP CORD COST COT COTS COUNCIL COW COY CRAVE CROWD CROWN CROWS CUB CUBS
CUD CUE CUES CUP CUPS CUR CURS CURSE CUT CUTE CUTLER CUTS DAD DAM DANK DARE DARK DATE DAY DAYS DEARS
DEER DELL DELLS DEW DIE DIG DILL DINES DING DINGS DINS DOCKS DOCTOR DOE DOG DOME DON DORMS DOSES DOT
DOUSE DOWN DRIVEL DRIVEN DRIVER DRIVES DROVER DUDE DUG DUKE DULL DUNE DUPE EARL EARN EARS EASE EAST
EIGHT FAD FAILS FAKER FAKES FALL FAN FANG FANS FARE FARM FARMED FARMER FARMS FAST FATE FAX FEARS
FEAT FEDS FEED FEEL FEES FEET FELL FELLS FELT FENDS FETTER FEW FIFES FIG FIGHT FILED FILES FILET FILL
FILLS FILMS FINAL FINDS FINED FINER FINES FINS FIRES FIRMER FIRMS FIVES FIX FIXES FLAN FLAYS FOAMS FOB
FOCAL FOE FOG FOLD FOP FOR FORD FORDS FORKS FORMER FORMS FORTS FOX FRET FRIDGE FRINGE FROG FROM FUDGE FULL
FUNDS FURY GAIN GALE GALL GAME GANG GAPE GATE GAVE GAZE GEARS GELD GIANT GIG GILD GILL GINS GIRD
GOAD GOAT GOLD GOLF GONG GOOD GOOFS GOOSE GORSE GOWN GRANT GRAVE GUARD GULL GUTS GUYS HACK HAD HAIL
HAILS HAIRS HALE HALF HALL HALLS HALT HAM HAND HANDS HANG HARE HARK HARM HARMS HAS HATCH HATE
HATTERS HAUL HAULS HAY HAYS HEADS HEALS HEAPS HEARD HEARS HEART HEATS HEIRS HELD HELL HEW HID HILL
HIM HINDS HIP HIS HIT HOCKS HOG HOLD HOLE HOLY HOME HONE HOOD HOOK HOPE HORSE HOSE HOSES HOST HOUSE
HOVE HOW HULL HUTS IF IN IS IT JAB JACK JAILS JAM JAR JAW JAY JAYS JEEPS JEER JEST JESTS JIG JOG JOY
JUDGE JULY JURY JUTS KEELS KEEPS KILL KIND KINDS KING KINGS KINK LACK LACKS LAD LAIN LAKES LAND
LANDS LANES LANK LARD LARDS LARK LASH LASS LAST LATCH LATE LAX LAY LAYS LEACH LEADS LEAFS LEAKS
LEANS LEAPS LEER LENDS LEST LETTER LICKS LIE LIGHT LINES LIST LOAD LOADS LOAFS LOANS LOBES LOCAL
LOCKS LOFT LOG LOINS LONE LONG LOOK LOOKS LOONS LOOSE LOOT LOPES LORD LORE LOSE LOSER LOSES LOSS
LOST LOUD LOUSE LOUT LOVES LOW LOYAL LULL LUNG LUST MACES MAD MAILS MAIN MAJOR MAKER MAKES MALES
MALL MAN MANES MANOR MANS MAP MAR MARCH MARE MARES MARK MAST MAT MATCH MATE MATES MATTERS MAW MAY
MAYOR MAZES MEET MEN MEW MIGHT MILD MILE MILES MILK MILL MINDS MINES MOANS MOAT MOCKS MOLD MOLL
MOOSE MOST MOUSE MOW MOWN MULL NAILS NARK NATTERS NAVE NAVES NAVY NAY NEARS NEST NESTS NET NEW NIGHT
NINES NOOK NOOSE NORMS NOSES NOW NUDGE NUKE NURSE NUTS ODD OF OH OLD OMENS ON OPENS OR OVENS OX PACK
PAD PADS PAGES PAILS PAIN PALL PALS PAN PANG PANS PARE PARK PARRY PART PARTS PARTY PAST PASTY PATCH PATE
PATS PATTERS PATTY PAVES PAWS PAY PAYS PEACH PEARS PEEPS PEER PERK PEST PESTS PEW PIE PIG PILES PILL
PILOT PIN PINES PING PINGS PINS PIP PIT PIVOT PLAN PLANS PLAY PLAYS PLOYS POCKS POEM POET POLICE
POLICY POLITE PONG PORK PORT POSE POSES POSH POST POSY POUT POX PRAYS PRICE PRIDE PRIME PRISE PRIZE
PROM PUKE PULL PUP PURSE PUTS QUEEN RACE RACK RAGE RAGES RAID RAIL RAILS RAIN RAKE RAKES RAM RAN RANG
RANK RARE RATE RAVE RAVES RAY RAYS RAZE REACH READS READY REAM REAMS REAPS REARS REDS REEDS REIN
RENDS REST RESTS RIG RIGHT RILES RINDS RING RINGS RINKS ROADS ROAST ROCKS ROOK ROSES ROUSE ROW RUIN
RUNGS RUTS SACK SAD SAFES SAGES SAILS SAKES SALES SAND SANDS SANG SANK SAVED SAVER SAVES SAX SAY SAYS
SEALS SEAM SEARS SEEPS SEER SELL SELLS SETTER SEW SHE SHEERS SHOES SHOOS SHOPS SHOTS SHOWN SHOWS
SHOWY SIGHT SILL SILLS SING SINGS SINS SLAYS SLOWS SNOWS SOCKS SOLD SOME SONG SOUSE SOW SOWN SOY
STORE STORK STORM STORY STOWS SUP TAB TACK TAD TAG TAILS TAKEN TAKER TAKES TALES TALK TALL TAMES TAN
TANG TANK TANS TAP TAPES TAR TARTY TATTERS TAX TAXES TEACH TEAK TEAL TEAM TEAR TEARS TEAS TEE TEEM TELL
TELLS TENTS TERM TEST TESTS TESTY TEXTS THE THY TIE TIGHT TILES TILL TINS TOAST TOE TOLD TOME TOOK
TORN TOW TOWN TOWS TOY TRAM TUX VAIN VAN VANS VASE VAST VEER VEST VESTS VICAR VIE VINES VOCAL VOW
WAD WADES WADS WAG WAGED WAGER WAGES WAILS WAKES WALK WALL WAN WAND WANDS WANES WAR WARD WARDS WARE
WARES WARM WARMER WARMS WARN WARNS WARP WARPS WARS WART WARTS WARTY WAS WATCH WAVED WAVER WAVES WAVY
WAX WAXES WAY WAYS WEARS WEBS WEDS WEEPS WELD WELL WELLS WEST WETS WETTER WHY WIDOW WIG WIGS WILD
WILES WILL WILT WILY WIND WINDS WINDY WINE WINES WING WINGS WINK WINKS WINS WITS WIVES WORD WORM
WORMS WOW WRING WRY YAM YANK YEARS YELL YELLS YEW ZEST ZING ZINGS
