// The files in promises/ prove what the exports do, from a call's arguments to the saved book.
// `State.rules` can't see a call, so it would pass one that saved the wrong amount, or refused
// everything. Nothing runs this code. These claims aren't on the exports themselves, since the
// rules' proofs would then use the claims in place of the exports' code.
import time { Date }
import server/backend { Now, ServerZone }
import ./dates { today }

// A file is only proved if it's imported.
import ./promises/costs
import ./promises/houses
import ./promises/payouts
import ./promises/receipts
import ./promises/repairs
import ./promises/reports

// Which house a call is about, and when it's made.
pub data Call { id: Text, zone: ServerZone, now: Now }

pub fn Call.date(self) -> Date { today(@zone, @now) }
