// How much a member may add in a day. No wording or report is ever deleted, so without a limit one
// member could fill the server for good.
import server/backend { Tx }
import ./access
import ./state { State }

// Each post and each edit is a wording.
pub table Allowance | a_day: Int {
  wordings          | 300
  reports           | 20
}

// `day` is a midnight in UTC.
pub data Tally { day: Moment, used: Int }

pub fn tally_key(user_id: Str, allowance: Allowance) -> (Text, Int) { (user_id, Int(allowance)) }

pub fn used_today(db: State, user_id: Str, allowance: Allowance, now: Moment) -> Int {
  tally = db.tallies.get(tally_key(user_id, allowance)) else return 0
  if tally.day == now.round_down(24h) { tally.used } else { 0 }
}

// Fails if the user has none left.
pub fn use_one(edit db: State, tx: Tx, allowance: Allowance) {
  used = used_today(db, tx.user_id, allowance, tx.now)
  access.check_allowance(tx.role, allowance, used)
  tally = Tally { day: tx.now.round_down(24h), used: used + 1 }
  db.tallies.put(tally_key(tx.user_id, allowance), tally)
}
