ACHE ACT AGE AGED AID AIL ALE ALL AM AN AND ANT ANY APE APT ARCH ARE ARK ARM ART AS ASH ASK AT ATE
AWE BAD BADE BAG BAN BAR BARE BE BED BEE BEND BET BIN BIT BONE BOOM BOON BOY BRED BROOM BROW BUS CAB
CAGE CAN CANE CAP CAR CAROL CAT CATER CENT CHEER COAL COD COIN COME CON CONE COPY CORE CORN COT CRY
CUB CUE CURE DATE DAY DEED DEER DEN DENY DID DIE DIN DIVE DO DOE DONE DOWN DRY EACH EAR EAT EDIT EEL
EGG ELF ELSE END ERR EVEN FACE FAD FADE FAME FAR FARM FAT FATE FEAR FED FILE FIN FINE FIR FISH FLED
FOE FOR FORE FORM FORT FUN GALE GEL GENT GET GIN GO GRANT GUT HAD HALL HE HEAD HEAR HER HIT HOE HOSE
HOT HUE IF ILL IMP IN INK INN ION IRE IS IT ITCH KIN LAD LAG LARD LASH LAST LATE LAY LED LEG LEND
LENT LESS LET LIE LIP LOAD LOCK LOG LOSE LOSS LOVE LOW LUNG MAGIC MALE MAN MANE MARE MAT MATE MAY ME
MEN MET MICE MINT MUD MULE MUSE MUTE NEST NET NO NOR OAR OATH ODE OFF OIL ON ONE OR ORAL ORB ORE OUR
OWL PAGE PALE PANT PAR PART PAT PATE PAY PEER PENT PER PEST PET PIE PIER PILE PIN PLAIN PLAN POD
POLE PORT POSE POST POT PRIME PRO PRY PUT RACK RAG RAID RAIN RAN RANG RANT RAP RAT RAVE RAY RED REED
RENT REST RIB RID RIG RIM RING RISK ROB ROD ROT RUE RUT SAG SALE SAME SANG SAT SAY SCAR SEED SEND
SET SHE SHED SHIN SHORE SHOT SHOW SIDE SIGN SIN SINE SING SIT SKI SKIN SKY SLY SO SON SORT SOW SPAN
SPIT SPY STAG STAR STY SUE SUM TAG TAN TEE TEN TENT THE THEM THEY TIE TIER TILE TIME TIN TIP TIRE TO
TON TOO TRY UP URGE URN US USE VAIN VAT VERY VIA VILE VINE WAG WALL WAR WARD WARE WARTY WARY WE WEAR
WED WET WHY WING WON YET
