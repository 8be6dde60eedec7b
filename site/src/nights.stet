// The stall that opens on each night.
import ./menu { read_words }
import ./roll { Roll }
import ./stall { Stall }

pub type Night = Int where 1 <= it <= 7

const weekdays: List<Text> = [
  "Monday", "Tuesday", "Wednesday", "Thursday", "Friday", "Saturday", "Sunday",
]

data Script { rolls: Text, spare_wrappers: Text = "", spare_fillings: Text = "" }

const first_week: List<Script> = [
  Script { rolls: "PA(TEN)T L(ION)ESS PO(IN)T" },
  Script { rolls: "H(EAT)ER P(ITCH)ER L(AT)ENT MAN(ATE)E" },
  Script {
    rolls: "SHE(ARE)D RES(OR)T T(IT)AN VER(IF)Y DR(EAR)Y",
    spare_wrappers: "ME",
    spare_fillings: "ROD",
  },
  Script {
    rolls: "ST(INK)Y B(ALL)ET CO(AS)T WIN(KIN)G SK(INN)Y L(IMP)ET",
    spare_wrappers: "SHOW",
    spare_fillings: "TIN",
  },
  Script {
    rolls: "D(ON)ATE B(EACH)ED RE(WAR)D BR(AID)ED MUT(AT)E PO(ACHE)D",
    spare_wrappers: "DONE",
    spare_fillings: "RAID",
  },
  Script {
    rolls: "NE(ARE)ST RI(SIN)G MAG(NET)IC P(END)ANT FOR(EAR)M HO(IS)T RI(SKI)NG",
    spare_wrappers: "WED BUS",
    spare_fillings: "AIL SKIN",
  },
  Script {
    rolls: "S(HALL)OW SOR(BE)T S(INK)ING HOS(TAG)E BA(KIN)G M(ALL)ET STA(GIN)G S(WE)ET",
    spare_wrappers: "SHOW WAG",
    spare_fillings: "SHIN ORB",
  },
]

pub fn weekday(night: Night) -> Text { weekdays[(night - 1) % 7] }

pub fn stall_for(night: Night) -> Stall {
  script = first_week[night - 1]
  rolls = script.rolls.words().list().map(text => Roll.parse(text) else panic("that isn't a roll"))

  // The trays are in alphabetical order, which says nothing about what goes with what.
  Stall {
    wrappers: (rolls.map(roll => roll.wrapper) + read_words(script.spare_wrappers)).sorted(),
    fillings: (rolls.map(roll => roll.filling) + read_words(script.spare_fillings)).sorted(),
    orders: rolls.map(roll => roll.word()),
  }
}
