// The stall that opens on each night.
import ./crowd { tray }
import ./menu { read_words }
import ./roll { Roll }
import ./stall { Stall }

pub const weeks = 52

// Nights are numbered from the first Monday.
pub type Night = Int where 1 <= it <= weeks * 7

// The first week is written by hand. These columns shape the weeks after it.
pub table Weekday | title: Str  | customers: Int | forks: Int {
  monday          | "Monday"    | 4              | 1
  tuesday         | "Tuesday"   | 5              | 1
  wednesday       | "Wednesday" | 5              | 2
  thursday        | "Thursday"  | 6              | 2
  friday          | "Friday"    | 7              | 2
  saturday        | "Saturday"  | 7              | 3
  sunday          | "Sunday"    | 8              | 3
}

data Script { rolls: Text, spare_wrappers: Text = "", spare_fillings: Text = "" }

const first_week: List<Script> = [
  Script { rolls: "PA(TEN)T L(ION)ESS PO(IN)T" },
  Script { rolls: "H(EAT)ER P(ITCH)ER L(AT)ENT MAN(ATE)E" },
  Script {
    rolls: "SHE(ARE)D RES(OR)T T(IT)AN VER(IF)Y DR(EAR)Y",
    spare_wrappers: "ME",
    spare_fillings: "ROD",
  },
  Script {
    rolls: "ST(INK)Y B(ALL)ET CO(AS)T WIN(KIN)G SK(INN)Y L(IMP)ET",
    spare_wrappers: "SHOW",
    spare_fillings: "TIN",
  },
  Script {
    rolls: "D(ON)ATE B(EACH)ED RE(WAR)D BR(AID)ED MUT(AT)E PO(ACHE)D",
    spare_wrappers: "DONE",
    spare_fillings: "RAID",
  },
  Script {
    rolls: "NE(ARE)ST RI(SIN)G MAG(NET)IC P(END)ANT FOR(EAR)M HO(IS)T RI(SKI)NG",
    spare_wrappers: "WED BUS",
    spare_fillings: "AIL SKIN",
  },
  Script {
    rolls: "S(HALL)OW SOR(BE)T S(INK)ING HOS(TAG)E BA(KIN)G M(ALL)ET STA(GIN)G S(WE)ET",
    spare_wrappers: "SHOW WAG",
    spare_fillings: "SHIN ORB",
  },
]

pub fn week(night: Night) -> Int { (night - 1) / 7 + 1 }

pub fn weekday(night: Night) -> Weekday { Weekday.all[(night - 1) % 7] }

pub fn stall_for(night: Night) -> Stall {
  if first_week.get(night - 1) is some(script) { return script.stall() }
  day = weekday(night)
  crowd.invent(seed: night, customers: day.customers, forks: day.forks)
}

fn Script.stall(self) -> Stall {
  rolls = @rolls.words().list().map(text => Roll.parse(text) else panic("that isn't a roll"))
  Stall {
    wrappers: tray(rolls.map(roll => roll.wrapper) + read_words(@spare_wrappers)),
    fillings: tray(rolls.map(roll => roll.filling) + read_words(@spare_fillings)),
    orders: rolls.map(roll => roll.word()),
  }
}
