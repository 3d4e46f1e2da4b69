// The nanny's holidays, sick days and vacation.
import time { Date }

pub type Reason = holiday | sick | vacation

// One date of a note. A range has one for each of its dates.
pub data DayOff { date: Date, reason: Reason, line: Int }
