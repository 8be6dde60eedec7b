ABET ABETS ACORNS AGENTS AHEM AIMED AMEN AMENS AMUSES ANON ARGOT ARISE ARRANT ASHEN ASHES ASIDES
ATOM ATONY AVIATE AWARDS AWES BAILED BALLED BANDED BANE BARCAROLE BARMAN BASE BASED BASHER BASHING
BASING BASKED BASKING BATED BATHED BATHER BEGGED BEGOT BELIED BENDED BERATE BESOT BIGOT BILLED
BILLET BINNED BITE BLADED BLASTED BLESSED BLOCKED BOFFIN BONE BONED BORE BORED BOWLED BRAINED
BRANDED BRAYED BRIBED BRINED BRISKED BROILED BURNED BUSED BUSHES BUSKINS CABER CANTON CARTAGE
CATHETER CHEAT COACHED COATED CODON COHERE COMPERE COMPOTE COPIED COPPERY COSHED COWED CRONY DARKEN
DATIVE DEBITED DECODED DECODER DEEMED DEFINED DEFINER DEFORMED DELETED DEPLANED DEPORTED DEPUTED
DERANGED DERIDED DESEEDED DESIGNED DIALED DILATED DISHED DIVINED DOTAGE EGGING EMEND ENCAGED ENCORED
ENSUED FAILED FAIRED FAIRER FAMISH FARMED FATED FENDED FIFED FILLED FINED FINNED FIREARM FISHER
FLAILED FLAMED FLAYED FLESHED FLOCKED FLOSSED FLOURED FLOWED FOILED FORBEAR FORBORE FRACKED FRAYED
FRINGED FRISKED FUSED FUTON GAMIN GRATIN HAILER HAIRED HASHED HATE HATER HAWED HEADIER HEALER HEARER
HEELER HEWER HITCHER HONE HOWLER ICONS IONS LACTATE LADING LAITY LAMED LAMEST LANDED LARKED LASHED
LASHING LATHED LAYETTE LEACHED LEANT LEAPED LEAST LEGGED LESIONS LESSONS LIMPED LINED LINKED LINNET
LOPING LOSING LUNGING MANE MARTEN MATE MEANT MESON MINE MINKE MISUSE MITE MORAY MORE MUSE MUSHED
NEWEST OATEN ODOR ODOUR OMEN ONSTAGE ORATE ORBITAL ORDINAL OTHER PALETTE PALMATE PALPATE PANDER
PARTIER PATER PEACHIER PEATIER PEELER PENDENT PESKIER PILASTER PINKER PINKEST PINKIE PINNATE PITIER
PITON PLAYER POOREST POSHEST PREACHY PREDATE PRIMER PROBATE PUPATE RADON RAGING RAIDED RAIDING
RAILED RAILING RAINY RAKING RANGING RANKING RANTED RASHEST RATED REACHING REACTED REAGENT REALEST
REAMED REAPED REARING REARMED REBIND RECODED REEDITED REELED REELING REFACED REFILED REFOREST
REFORMED REGALED REHEARD REINED RELAYED RELENTED RELIED RELOADED RELOCKED REMAND RENDING REPENTED
REPINED REPORTED REPOSED REPOSTED REPUTED RESEEDED RESIDED RESIFT RESIST RESORTED RESOWED RESUMED
RETIED REVILED REWARDED REWED RIDING RIFEST RIMED RINGING RINSING ROARING ROBED ROILED ROILING
ROSINED ROUSED ROUST ROWED SALLOW SALTINE SAMEY SAMPAN SANDPIT SASHAY SASHED SATAY SATING SATINY
SCALIER SCANTY SCARING SCATHE SCATHED SCATTY SCENTING SCORNING SEAMED SEARCHED SEARING SEATED
SEATING SEEMED SEETHED SENDING SHADING SHAME SHAMED SHARKED SHEARING SHILLED SHINED SHINNED SHOEING
SHONE SHORE SHORED SIMPLY SINGING SINNING SISKIN SITING SKIMPY SLASHING SLAYING SLINKY SLIPPY
SLOWING SOARING SOILING SORELY SOURING SOURLY SPARING SPATHE SPAYING SPINET SPINY SPLASHY SPORTING
SPOTTY SPRINGY SPRYLY SPUTUM STAKING STASHING STATING STATOR STENO STOAT STONING STONY STOREY
STRINGY SUITE SWEARING SWEAT SWINGING TAKING TALLIER TAPING TARTIER TASKING TEARIER TEASE TENON
THANE THEISM THEORY THINE TILLAGE TINIER TINNIER TIREDER TITHE TONIER TRASHY TRENDY TWEEN VERITY
WADING WAGING WAILED WAILING WAKING WALLED WALLING WANE WANED WANING WANTED WANTING WANTON WARFARE
WARMING WARPLANE WASHED WASHER WASHY WEARING WENDED WENDING WHEE WHERE WHERRY WHINY WHITED WHITING
WIFE WILLED WILLING WIMPED WINDING WINE WINED WINGING WINING WINKED WINNING WISE WISED WITCHING
WOMEN WORE WRACKED WRACKING WRESTED WRESTING WRINGING WROTE
