// The file that a survey is saved in, which a spreadsheet can open. This is what survey_writer and
// survey_reader agree on.
import ./measure { Reading }
import ./plan { Combination }
import ./survey { Saved }

pub const heading: Str = "spacing,level,a,b,m,n,tolerance,ma,gain,cycles,ohms,ohm_m,omitted"

// Six decimals hold a reading's micro-ohms exactly.
pub type Number = Decimal(6)

// What a resumed file held. A row that uses a stake beyond today's last is passed over.
pub data Contents {
  saved: Saved = Map(),                       // the readings of today's plan
  beyond: List<(Combination, Reading)> = [],  // those that were passed over, in the table's order
  passed_over: Int = 0,                       // how many rows were, including omissions
}
