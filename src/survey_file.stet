// The file that a survey is saved in, which a spreadsheet can open. This is what survey_writer and
// survey_reader agree on.
import ./measure { Reading }
import ./plan { Combination }
import ./survey { Saved }

pub const heading: Str = "spacing,level,a,b,m,n,tolerance,ma,gain,cycles,ohms,ohm_m,omitted"

// Six decimals hold a reading's micro-ohms exactly.
pub type Number = Decimal(6)

// What a resumed file held. Its omissions are surveyed again, as if they had no row.
pub data Contents {
  saved: Saved = Map(),  // the readings of today's plan
  passed_over: PassedOver = PassedOver {},
}

// The rows that use a stake beyond today's last.
pub data PassedOver {
  readings: List<(Combination, Reading)> = [],  // in the table's order
  row_count: Int = 0,                           // including omissions
}
