ABS ADO AFT AHA AIL ALB ALP AMP ANI APP ASP AUK AWL AWN AYE BAA BAH BAM BAP BIO BIZ BOB BOD BOP BOT
BRA BRO BUM BUR BYE CAD CAM CAW CAY CHI COB COL COO COS COX COY CUD CUR CWM DAL DEB DEY DIN DIS DOC
DON DOS DUB DUD DUH DUN DUO EBB ECO EEK EFT EKE ELL EMO EMS EMU ENS EON ERE ERG ERR ETA EWE FAB FAY
FEN FEY FEZ FIE FOB FOP FRO FUG GAB GAD GAL GAR GAY GEE GIT GNU GOB GOO HAG HAH HAW HEP HEW HEX HEY
HIE HOB HOD HUH ICK IDS IFS ILK INS ION IRE IRK JAG JIB JUT KEN KIP KOI LAM LAV LAX LEA LEE LEI LEY
LIB LOB LOO LOP LOX LUG LUX LYE MAC MAG MAR MAS MAW MAX MEH MEW MIC MID MIL MOD MOO NAH NAN NAY NEE
NIB NIL NIT NIX NUB OAF OBI ODE OFT OHM OHO OHS OLE OOH OPS OVA PAP PAR PAS PEC PEE PEP PER PHI PIC
PIP PIX PLY POI POL POM POO POW POX PSI PUG PUS RAD RAH REF REM REP REV RHO ROC ROE RUE SAC SAX SEC
SEX SIC SIM SIS SKA SOD SOL SOP SOT STY SUP TAD TAM TAT TAU THY TIC TOG TOM TOR TSK TUM TUN TUT TUX
UGH UKE UMP VAC VEG VEX VIE VIM WAD WAN WEE WEN WIZ WOO WRY YAW YAY YEA YEN YEP YIN YIP YOB YON YUK
YUM YUP ZAG ZED ZEE ZEN ZIG ZIT

ABED ABET ABLY ABUT ACED ACHY ACME ACNE AEON AFAR AGAR AGOG AGUE AHEM AHOY AILS AIRY AKIN ALAS ALBS
ALGA ALMS ALPS ALUM AMEN AMMO AMOK AMPS ANEW ANIS ANKH ANON ANTE ANTI APPS APSE AQUA ARID ARTY ASHY
ASPS ATOP AUKS AVER AVOW AWLS AWNS AWRY AXED AXON AYES BAAS BADE BALK BANE BAPS BARF BATE BAUD BAWL
BEAU BECK BERG BERM BETA BEVY BIDE BIER BIFF BILE BILK BIOS BLAB BLAH BLAT BLEB BLED BLOC BOBS BODE
BODS BOFF BOGY BOLA BOLE BOLL BONG BONK BOON BOOR BOPS BOSH BOTS BOXY BOZO BRAD BRAE BRAS BRAY BRIE
BRIG BRIO BROS BRUT BUFF BUMS BUNG BUNT BURG BURL BURR BURS BUTT BYES BYRE CADS CAGY CALK CAMS CAPO
CARB CASK CAWS CAYS CEDE CHAD CHAI CHAR CHIA CHIC CHIS CHIT CHOW CHUB CIAO CLEF CLOD CLOP CLOY COBS
COCA CODA CODS COED COIF COIR COKE COLS COMA CONK CONY COOS COOT CORM COTE COUP COWL CRAG CRAW CRED
CROC CRUD CRUX CUDS CUED CULL CURS CURT CUSP CUSS CWMS CYAN CYST CZAR DADO DAIS DALE DALS DAMN DANG
DANK DAUB DEBS DECO DEFT DELL DEWS DEWY DEYS DHOW DIBS DIKE DILL DING DINK DINS DINT DIRK DISS DITZ
DIVA DOCS DODO DOER DOFF DOGE DOJO DOLE DOLT DONS DOPE DOPY DORK DORM DORY DOTH DOUR DOZY DRAM DRAT
DRAY DREG DRUB DUBS DUDS DUFF DUNG DUNS DUOS DUPE DYAD DYER EAVE EBBS ECRU EDDY EFTS EKED EKES ELAN
ELLS EMIR EMOS EMUS EONS EPEE ERGO ERGS ERRS ESPY ETAS ETCH EURO EWER EWES EXEC EXES EXPO FAIN FAUN
FAUX FAVE FAYS FAZE FEDS FEND FENS FESS FEST FETA FETE FIAT FIEF FIFE FILO FINK FLAB FLAK FLAN FLAX
FLAY FLOE FLOG FLUB FLUE FLUX FOBS FOGY FOPS FORE FOXY FRAT FUGS FUNK FURL GABS GADS GAFF GAGA GAGE
GAIT GALL GALS GAMY GAOL GARB GARS GAWK GAWP GAYS GEES GELD GELT GENT GIBE GILD GILT GIRD GIRT GIST
GITS GLAM GLEN GLIB GLOB GLOP GLUG GLUT GNUS GOAD GOBS GOBY GOER GOON GOOP GOOS GORE GORY GOSH GOTH
GOUT GRAD GRAN GROG GUFF GUNK GYRE GYRO HAFT HAGS HAJI HAKE HALE HANK HARK HART HASP HAST HATH HAWS
HAYS HECK HEFT HEMP HEWN HEWS HICK HIED HIES HIND HOAR HOBO HOBS HOCK HODS HOED HOVE HOWS HUED HUFF
HULA HYPO IAMB IBEX IBIS ICKY IDES IDLY IFFY ILKS IMAM IONS IOTA IRES IRKS JAGS JAMB JAPE JAVA JEAN
JEEZ JELL JIBE JIBS JIFF JILT JIVE JOCK JOEY JOHN JOSH JOWL JUKE JUTE JUTS KART KAYO KENO KENS KERB
KERN KHAN KINE KINK KIPS KITH KNAP KOHL KOOK LADE LAIN LAMA LAMS LANK LASE LASS LATH LAUD LAVE LAVS
LAZE LEAS LEER LEES LEIS LEST LEVY LEWD LEYS LIBS LIDO LIEF LIEN LIEU LILT LIMN LIMO LIMY LING LINO
LIRA LIRE LITE LOAM LOBS LOCH LOCI LOCO LODE LOGE LOIN LOLL LOON LOOS LOPE LOPS LOTH LOUT LUAU LUBE
LUFF LUGE LUGS LUST LYES LYNX LYRE MACE MACS MAGE MAGI MAGS MAIM MAMA MARL MARS MART MATT MAUL MAWS
MAYO MEAD MEGA MELD MEME MESA META METE MEWL MEWS MICA MICS MIDI MIEN MIFF MIKE MILS MILT MINX MIRE
MISO MODS MOIL MOJO MOLL MOLT MONO MOOS MOOT MORN MOSH MOTE MOUE MOWN MUDS MUFF MULL MUON MURK MUSK
MUSS NAAN NAIF NANA NANS NARC NARY NAVE NAYS NIBS NIGH NILS NITE NITS NOEL NOIR NOPE NOSH NOUS NOVA
NUBS NUDE NUKE NULL OAFS OAKY OAST OBIS OBIT ODES OGEE OGLE OHMS OKRA OLEO ONUS ONYX OOHS OOPS OOZY
OPUS ORCA ORYX ORZO OUST OUZO OVUM PALL PAPA PAPS PARE PARS PATE PAWL PECS PEED PEEN PEES PEND PEON
PEPS PERM PERP PERT PESO PHEW PHIS PICA PICS PIED PIPS PITA PITH PIXY PLEB PLED PLIE POCK POKY POLS
POLY POMP POMS PONE PONG POOH POOP POOS POSY POUF PRAT PREP PRIG PROF PROW PSIS PUCE PUGS PUKE PULE
PUPA PURL PUSS PYRE QUAD QUAY QUID QUIP RACY RADS RAGA RALE RAND RAPT RASP RAZE RAZZ REAM REFS REMS
REND REPO REPS REVS RHEA RHOS RICK RIFE RIFF RILE RILL RIME RITZ RIVE ROAN ROCS ROES ROIL ROOD ROPY
ROTA ROTE ROUE ROUT ROUX ROVE RUBE RUCK RUED RUES RUFF RUMP RUNE RUSK RYES SACS SAGO SARI SASS SATE
SAWN SCAD SCAT SCOT SCOW SCUD SCUM SECS SECT SEER SEMI SERE SERF SETT SEXY SHAD SHAH SHAM SHIM SHIV
SHOD SIMS SINE SIRE SKEW SKUA SLAG SLAW SLEW SLOE SLOG SLUE SMUT SNIT SNOG SNOT SODS SOLS SONE SOPS
SOTS SOYA SPAY SPEC SPEW SPRY STET SUET SUMO SUMP SUPS SURD SUSS SWAG SWIG SWOT SYNC TABU TACH TADS
TALC TAMP TAMS TARE TARN TARO TARP TATS TAUS TEAT TEED TEEM TEMP TERN THEE THOU THRU TICS TIFF TIKE
TINE TING TOED TOFF TOGS TOME TOMS TONG TONY TORS TORT TOSH TOUT TRAD TREY TRIG TROY TRUG TSAR TSKS
TUMS TUNS TUSH TUTS TWEE TWIT TYKE TYRE TYRO TZAR UKES ULNA UMPS UNTO UREA URIC VACS VALE VAMP VAPE
VEEP VELD VEND VIAL VIED VIES VIOL VISE VIVA VOLE WADI WADS WAIF WALE WARE WEAL WEAN WEES WEFT WEIR
WELT WEND WENS WERT WHEE WHET WHEW WHEY WHIR WHIT WHIZ WHOA WHOP WHYS WILE WINO WOLD WONK WONT WOOS
WORT WRIT YANG YAWL YAWS YEAS YENS YEPS YETI YIPS YOBS YOGI YORE YOWL YUAN YUCK YUKS YULE YURT ZAGS
ZEDS ZEES ZETA ZIGS ZINE ZING ZITI ZITS ZONK

ABACK ABASE ABASH ABATE ABBOT ABETS ABHOR ABLER ABUTS ABUZZ ACING ACMES ACRID ADAGE ADDLE ADIEU
ADIOS ADMIN ADOBE AEGIS AEONS AERIE AFFIX AFIRE AFOOT AFOUL AGAPE AGARS AGATE AGAVE AGLOW AGUES
AHOLD AIDER AILED AIOLI ALACK ALDER ALLAY ALOHA ALUMS AMASS AMBIT AMENS AMIGO AMINO AMITY AMOUR
AMPED AMPLY ANENT ANGST ANIME ANION ANISE ANKHS ANNUL ANODE ANTES ANTIC ANTIS ANTSY AORTA APACE
APHID APING APNEA APSES APTLY AQUAS ARBOR ARCED ARDOR ARGON ARGOT ASCOT ASKER ASKEW ASPIC ASSAY
ASTER ASTIR ATILT ATOLL AUGER AUGHT AUGUR AUNTY AURAL AVAST AVERS AVIAN AVOWS AWASH AWING AXIAL
AXING AXIOM AXONS AZURE BAAED BABEL BADDY BAIZE BALDY BALED BALER BALKS BALKY BALSA BANAL BANDY
BANES BANNS BARER BARFS BARMY BASAL BASER BASSO BATED BATES BATIK BATTY BAUDS BAWDY BAWLS BAYED
BAYOU BEAUS BEAUT BEAUX BEBOP BECKS BEDEW BEEFS BEEFY BEERY BEFIT BEFOG BEGAT BEGET BEGOT BELAY
BELIE BELLE BENDY BERGS BERMS BERYL BESET BESOM BESOT BESTS BETAS BETEL BEVEL BEZEL BICEP BIDDY
BIDED BIDES BIDET BIERS BIFFS BIGHT BIGOT BIJOU BIKED BILGE BILKS BILLY BIOME BIPED BITER BITSY
BITTY BLABS BLASE BLATS BLEBS BLEST BLING BLOCS BLOOP BLUED BLUER BOBBY BODED BODES BOFFO BOFFS
BOGEY BOGGY BOGIE BOLAS BOLES BOLLS BOLUS BONED BONEY BONGO BONGS BONKS BONNY BOOBY BOONS BOORS
BOOTY BOOZE BOOZY BORAX BORER BORIC BORON BOSOM BOSON BOSUN BOULE BOWEL BOWER BOZOS BRACT BRADS
BRAES BRAYS BRAZE BREAM BREVE BRIAR BRIER BRIES BRIGS BRINY BRUIN BRUIT BRUSK BUFFS BUFFY BULGY
BULKS BUNCO BUNGS BUNTS BURGH BURGS BURKA BURLS BURRO BURRS BURSA BUSBY BUSED BUTCH BUTTE BUTTS
BUXOM BUZZY BYLAW BYRES BYWAY CABAL CABBY CABER CACAO CADDY CADGE CADRE CAGEY CAIRN CALKS CALLA
CALVE CALYX CAMPY CANED CANNY CANON CANTO CAPED CAPON CAPOS CARBS CARER CAROB CAROM CASED CASKS
CASTE CATTY CAULK CAVER CAVIL CAWED CEDED CEDES CHADS CHAFE CHAFF CHAIS CHARD CHARS CHARY CHERT
CHIDE CHILE CHINO CHITS CHOCK CHOWS CHUBS CHUMP CHURL CILIA CIRCA CIVET CLACK CLEFS CLEFT CLIME
CLODS CLOMP CLONK CLOPS CLOYS CLUED CLUNK COATI COCKY CODAS CODER CODEX COEDS COIFS COKES COLIC
COMAS COMBO COMER CONCH CONED CONEY CONGA CONIC CONKS COOED COOTS COPED COPRA COPSE CORED CORER
CORGI CORMS CORPS COTES COUPE COUPS COVEN COVEY COWLS COYER COYLY COYPU COZEN CRAGS CRAPE CRASS
CRAWS CREDO CREEL CREME CRESS CRICK CRIER CRIMP CROCS CROFT CRONE CRONY CROON CROUP CRUET CRUMP
CUBBY CUBER CUBIT CUING CULLS CUMIN CUPID CUPPA CURER CURIA CURIE CURIO CURVY CUSHY CUSPS CUTER
CUTIE CUTUP CYBER CYSTS CZARS DACHA DADOS DAFFY DALES DALLY DAMNS DARER DARKS DATER DATUM DAUBS
DAUNT DAVIT DEARY DEBAR DECAF DECAL DECRY DEEPS DEFOG DEICE DEIFY DEIGN DEISM DEIST DELLS DEMUR
DETOX DEUCE DHOWS DICER DICES DICEY DICTA DIKES DILLS DILLY DINAR DINGS DINKS DINKY DINTS DIODE
DIPPY DIRER DIRGE DIRKS DISHY DITSY DITTY DITZY DIVAN DIVAS DIVOT DIVVY DODGY DODOS DOERS DOFFS
DOGES DOGGO DOGGY DOGIE DOGMA DOILY DOJOS DOLED DOLES DOLOR DOLTS DOMED DOOZY DOPED DOPES DOPEY
DORKS DORKY DORMS DOSED DOTER DOTTY DOULA DOWDY DOWER DOWNY DOWRY DOWSE DOYEN DOZER DRAMS DRAYS
DREAR DRECK DRILY DROID DROLL DROSS DRUBS DRUID DRUPE DRYAD DRYLY DUCAL DUCAT DUCHY DUCKY DUFFS
DULLY DUMPY DUPED DUPES DUPLE DUSKY DWEEB DWELT DYADS DYERS EARED EBBED EBOOK ECLAT EDEMA EDGER
EDICT EDIFY EDUCE EGGED EGRET EIDER EKING ELAND ELATE ELEGY ELFIN ELIDE EMCEE EMEND EMERY EMIRS
EMOJI EMOTE ENDOW ENDUE ENEMA ENNUI ENROL EPEES EPOCH EPOXY ERRED ESTER ETHER ETHOS ETHYL ETUDE
EUROS EWERS EXECS EXPOS EXTOL EXUDE EXULT EYING EYRIE FAERY FAKER FAKIR FATWA FAUNA FAUNS FAVES
FAXED FAXES FAZED FAZES FEIGN FEINT FELLA FELON FEMME FEMUR FENDS FERNY FESTS FETAL FETED FETES
FETID FETUS FIATS FIBRE FICHE FICUS FIEFS FIFES FILCH FILER FILET FILLY FILMY FINIS FINKS FIRER
FIRTH FITLY FIVER FIXER FLACK FLANS FLAYS FLOES FLOGS FLOUT FLUBS FLUES FLUKY FLUME FLYBY FOIST
FOLIC FOLIO FONDU FOOTS FORAY FORGO FORTE FOUNT FOXED FOXES FRANC FRATS FREER FRIZZ FROND FRUMP
FRYER FUGUE FUNKS FURLS FUROR FURZE FUSTY FUTON GABBY GABLE GAFFE GAFFS GAGES GAILY GAITS GALLS
GAMED GAMEY GAMIN GAMMA GAMMY GAMUT GAOLS GARBS GASES GASSY GATOR GAUZY GAWKS GAWKY GAWPS GAYER
GAZER GEEKY GELDS GELID GENII GENTS GENUS GEODE GETUP GIBED GIBES GILDS GILTS GIMME GIRDS GIRLY
GISMO GISTS GIZMO GLACE GLEBE GLENS GLITZ GLOBS GLOPS GLUEY GLUGS GLUON GLUTE GLUTS GLYPH GNARL
GNASH GOADS GODLY GOERS GOFER GOLEM GOLFS GOLLY GONAD GONER GONZO GOODY GOONS GOOPS GOOPY GORED
GORES GORSE GOTHS GOUTY GRADS GRAIL GRANS GRAPY GREBE GRIFT GRIST GROAT GROIN GROPE GRUMP GUANO
GUILE GULAG GULCH GUMBO GUNKY GUNNY GUSHY GUSSY GUTSY GYRES GYROS HAFTS HAIKU HAJIS HAKES HALAL
HALED HALES HALON HAMMY HANKS HAPLY HAREM HARKS HARPY HARRY HARTS HASPS HATER HAVES HAWSE HAZED
HAZER HAZES HEADY HEFTS HELIX HELLS HELOT HENNA HERTZ HEWED HEWER HEXED HEXES HICKS HIDER HIJAB
HINDS HINKY HIPPY HIRER HISSY HIVED HOARY HOBOS HOCKS HOCUS HOGAN HOKEY HOKUM HOLED HOLEY HOMED
HOMER HOMEY HOOCH HOODY HOOEY HOOKY HOPPY HORSY HOWDY HUBBY HUFFS HUFFY HUGER HULAS HUMPH HUMUS
HUNKY HUSSY HYDRA HYDRO HYING HYPED HYPER HYPOS IAMBS ICIER ICILY IDLER IDYLL ILIAC IMAGO IMAMS
IMBED IMBUE IMPEL INANE INAPT INCUS INDIE INFIX INFRA INGOT INLAY INSET INTER INURE IONIC IOTAS
IRKED ISLET IVIED IVIES JAMBS JAMMY JAPAN JAPES JELLO JELLS JENNY JIBED JIBES JIHAD JILTS JIMMY
JINNI JIVED JIVES JOCKS JOEYS JOHNS JOIST JOKEY JOULE JOWLS JOWLY JOYED JUKES JULEP JUNCO JUNKS
JUNKY JUNTA KABOB KANJI KAPOK KAPPA KAPUT KARAT KARTS KAYOS KAZOO KEENS KEFIR KENDO KERBS KERNS
KETCH KEYED KHANS KICKY KIDDO KIDDY KINDA KINKS KINKY KITED KLUTZ KNAPS KNAVE KNEED KNELL KNISH
KNOLL KNURL KOOKS KOOKY KOPEK KORMA KRAAL KRILL KRONA KRONE KUDOS KUDZU LACEY LADED LADES LAIRD
LAITY LAMAS LAMED LAMER LAMES LANAI LARCH LARDS LARDY LARGO LASES LATEX LATHE LATHS LAUDS LAVED
LAVES LAXER LAXLY LAYUP LAZED LAZES LEACH LEAFS LEANT LEERS LEERY LEFTS LEFTY LEGGY LEGIT LEMMA
LENTO LEPER LETUP LEVEE LEXIS LIBEL LIDOS LIEGE LIENS LIFER LIKEN LILTS LIMED LIMEY LIMNS LIMOS
LINGS LINOS LIPID LIPPY LITHE LITRE LIVEN LOAFS LOAMS LOAMY LOBED LOCHS LOCUS LODEN LODES LOESS
LOGES LOGIN LOGON LOINS LOLLS LOLLY LOONS LOONY LOOPY LOPED LOPES LORIS LOTTO LOUPE LOUTS LOWED
LUAUS LUBED LUBES LUCKS LUCRE LUFFS LUGES LUMEN LUNES LUPIN LUPUS LURID LUSTS LUSTY LYCRA LYMPH
LYRES MACES MACHO MACRO MADRE MAFIA MAGES MAIMS MALTY MAMAS MAMBA MAMBO MAMMA MANGA MANGE MANGY
MANNA MANSE MANTA MARLS MARTS MASER MASSY MATEY MATTE MATTS MATZO MAULS MAVEN MAXED MAXES MAXIM
MEADS MEALY MEANY MECCA MELDS MELEE MEMES MERES MERLE MESAS MESON METED METES MEWED MEWLS MEZZO
MICRO MIDDY MIDGE MIDIS MIENS MIFFS MIKES MILCH MIMEO MINIM MIRED MIRES MITER MITRE MOCHA MODAL
MOGUL MOILS MOIRE MOJOS MOLLS MOLLY MOLTS MOMMA MOOCH MOOED MOONY MOOTS MOPER MOPEY MORAY MOREL
MORES MORNS MORPH MOSEY MOTES MOTET MOUES MOULD MOULT MOUSY MOXIE MUCKS MUCUS MUFFS MUFTI MUGGY
MULLS MUMPS MUONS MUSER MUSKS MUSKY MUSTS MUTER MUZZY MYNAH MYRRH NAANS NABOB NACRE NADIR NAIAD
NAIFS NAMER NANAS NAPPY NARCS NATAL NATTY NAVES NEONS NERVY NEWSY NEXUS NIMBI NINNY NIPPY NITER
NITES NITRO NIXED NIXES NODAL NOELS NOHOW NONCE NONET NOONS NOOSE NOSEY NOVAS NUBBY NUDER NUDES
NUKED NUKES NULLS OAKEN OAKUM OARED OASES OASTS OATEN OBESE OBITS OCHER OCHRE OCTAL OCTET ODDER
ODIUM OFFAL OGEES OGLED OGLER OGLES OILER OKAPI OLDEN OLDIE OMBRE OOHED OOMPH OPINE OPIUM ORALS
ORATE ORCAS ORIEL ORRIS OSIER OUIJA OUSTS OUTED OUTGO OUTRE OUTRO OVARY OVATE OVERS OVINE OVOID
OVULE OWLET OXBOW PACER PADDY PADRE PAEAN PALLS PALLY PALMY PALSY PANTO PAPAL PAPAS PAPAW PARCH
PARED PARER PARES PARRY PARSE PASHA PASSE PASTS PATEN PATES PATSY PAVER PAWED PAWLS PAYEE PEAKY
PEATS PEATY PEENS PEEVE PEKOE PENAL PENCE PENDS PENNE PEONS PEPPY PERMS PERPS PESOS PETER PEWEE
PHIAL PHLOX PICAS PICOT PIETA PIKER PILAF PILAU PINEY PINTO PINUP PIPIT PIQUE PISTE PITAS PITHY
PITON PLASH PLEBE PLEBS PLIED PLIER PLIES PLINK PLONK PLUNK POCKS PODGY POESY POKEY POLED POLIO
POLOS POLYP PONES PONGS POOCH POOHS POOPS POPPA POPUP POSIT POTTO POUFS POUTY PRATE PRATS PREPS
PRICY PRIGS PRIMO PRIMP PRION PRISE PRIVY PROFS PROMO PROSY PROWS PRUDE PSYCH PUDGY PUKED PUKES
PUKKA PULES PULPY PUNKY PUNNY PUPAE PUPAL PURLS PYGMY PYLON PYRES QUADS QUAFF QUANT QUARK QUASH
QUASI QUAYS QUEER QUERN QUIFF QUINT QUIPS QUIRE QUOIN QUOIT QUOTH RADII RADIX RADON RAGAS RAJAH
RAKER RALES RAMEN RANDS RANDY RANGY RASPS RATER RATTY RAVEL RAVER RAWER RAWLY RAYED RAYON RAZED
RAZES REAMS REARM REBAR REBID REBUS REBUT RECCE RECON RECTO RECUT REDID REDUX REDYE REEDY REEVE
REFIT REFIX REFRY REHEM REIFY REJIG REKEY RELET RELIT REMAP REMIT RENAL RENDS REPOS REPOT RERAN
RESAT RESAW RESEW RESIT RESOW RETAG RETCH RETIE REVUE RHEAS RHEUM RICED RICER RICES RICKS RIFER
RIFFS RILED RILES RILLS RIMED RIMES RITZY RIVEN RIVES ROANS ROGER ROILS ROMAN RONDO ROODS ROPER
ROPEY ROSIN ROTAS ROUES ROUST ROUTS ROVED ROVES ROWAN ROWEL RUBES RUBLE RUCKS RUFFS RUING RUMBA
RUMMY RUMPS RUNES RUNIC RUNTY RUPEE RUSKS RUTTY SABER SABLE SABOT SABRE SAGER SAGGY SAHIB SALLY
SALVO SAMBA SAMEY SAPPY SARAN SARGE SARIS SATAY SATED SATES SATYR SAUTE SAXES SAYER SCADS SCAPE
SCARP SCATS SCHWA SCION SCOTS SCOWS SCREE SCRIM SCRIP SCROD SCRUM SCUDS SCULL SCUMS SCURF SEBUM
SECTS SEDGE SEERS SEGUE SEINE SEMIS SENNA SEPAL SEPIA SEPOY SERFS SERGE SERIF SERVO SETTS SEXES
SHADS SHAHS SHALT SHAMS SHANK SHEIK SHIED SHIER SHIES SHILL SHIMS SHIVS SHOED SHORN SHUCK SHUNT
SHYER SIBYL SIDED SIDLE SIGIL SIGMA SILTS SILTY SINES SINUS SIRED SIRES SISAL SISSY SITAR SITED
SITUP SIZER SKEET SKEIN SKEWS SKIFF SKINT SKIRL SKIVE SKOAL SKUAS SLAGS SLAKE SLAWS SLEWS SLOES
SLOGS SLOOP SLUES SLUNK SLYER SMITE SMOTE SMUTS SNAFU SNAKY SNARF SNARK SNICK SNITS SNOGS SNOOD
SNOOT SNOTS SOFTY SOLED SONES SONNY SOOTH SOPPY SORER SOUGH SOUPY SOUSE SOWER SPACY SPAKE SPANK
SPATE SPAYS SPEWS SPIEL SPIFF SPLAY SPOOR SPORK SPRAT SPROG SPRUE SPUME SQUAB SQUIB STAGY STAID
STAPH STEAD STEIN STELA STENT STETS STIES STILE STOAT STOUP STREP STREW STROP SUDSY SULLY SUMAC
SUMPS SUPRA SURDS SURER SUTRA SWAGE SWAGS SWAIN SWALE SWAMI SWANK SWARD SWASH SWATH SWEDE SWIGS
SWILL SWOTS SYLPH SYNCS SYNOD SYNTH TABLA TABUS TACHS TACIT TAIGA TALKY TAMPS TANSY TAPAS TAPIR
TARES TARNS TAROS TARPS TARRY TASER TATER TATTY TAUPE TAXER TEATS TECHY TEEMS TEENY TELEX TELLY
TEMPS TENCH TENET TENON TEPEE TERNS TERRY TESTY TETRA THANE THETA THINE THONG THRUM THUNK TIBIA
TIDED TIFFS TIKES TILDE TILER TILTH TINES TINGS TIPPY TITHE TIZZY TOADY TODDY TOFFS TOMES TONAL
TONNE TOQUE TORTE TORTS TORUS TOTED TOTER TOUTS TOYER TREED TRESS TREYS TRIAD TRICE TRIER TRIGS
TRIKE TROMP TROPE TROTH TRUED TRUGS TRUMP TRUSS TRYST TSARS TUBAL TUBBY TUBED TUBER TUFTY TULLE
TUMID TURFY TUTTI TUXES TWAIN TWEEN TWERP TWILL TWITS TWIXT TYKES TYRES TYROS TZARS UKASE ULNAR
UMAMI UMBER UMBRA UNARM UNARY UNBAR UNBOX UNCAP UNFED UNHIP UNJAM UNMAN UNMET UNPEG UNPIN UNSAY
UNSET UNWED UPPED URGER USURP USURY UVULA VALES VAMPS VAPED VAPES VAPID VAUNT VEEPS VEINY VELAR
VELDS VELDT VENAL VENDS VERSO VERVE VETCH VEXES VIALS VIAND VINED VIOLS VIREO VISES VITAE VIVAS
VIZOR VOILA VOILE VOLES VOMIT VROOM VYING WACKO WADIS WAHOO WAIFS WAKED WAKER WALES WANLY WANNA
WARTY WASHY WAXEN WAXER WEALD WEALS WEANS WEBBY WEENY WEEPY WEFTS WEIRS WELCH WELLY WELSH WELTS
WENCH WENDS WETLY WHAMS WHELK WHELP WHETS WHINY WHIRR WHIRS WHIST WHITS WHIZZ WHOMP WHOPS WHORL
WIGHT WILED WILES WIMPY WINED WINOS WISED WISES WITHE WODGE WOLDS WOLFS WONKS WONKY WOOED WOOER
WOOLY WORMY WORTS WRACK WREST WRITS WROTH WRYER WRYLY XENON XYLEM YAHOO YAPPY YAWED YAWLS YENTA
YESES YETIS YIKES YOGIS YOKED YOKEL YOWLS YUCCA YURTS ZAPPY ZESTS ZETAS ZILCH ZINES ZINGS ZINGY
ZIPPY ZONAL ZONKS
