// The part of `State.rules` that limits what a member adds in a day. It has its own numbers, so
// that a slip in those of allowance.stet breaks a rule.
import server/saved_state { Tx }
import ./allowance { Allowance, used_today }
import ./roles
import ./state { State }

pub fn keep_tallies(before: State, after: State, edit tx: Tx) {
  user_id = copy tx.user_id

  own_tally = after.tallies.all_changes(before.tallies, (key, _, _) => key.0 == user_id)
  kept_own_tally = tx.keeps_rule("nobody changes another's tally", own_tally)
  proved require kept_own_tally

  new_wordings = after.wordings.size() - before.wordings.size()
  no_flood = is_counted(before, after, tx, :wordings, new_wordings, limit: 300)
  kept_no_flood = tx.keeps_rule("a member adds at most 300 wordings a day", no_flood)
  proved require kept_no_flood

  new_reports = after.reports.size() - before.reports.size()
  few_reports = is_counted(before, after, tx, :reports, new_reports, limit: 20)
  kept_few_reports = tx.keeps_rule("a member adds at most 20 reports a day", few_reports)
  proved require kept_few_reports
}

// Whether the user's tally goes up by just what was added, and stays within their limit.
fn is_counted(
  before: State,
  after: State,
  tx: Tx,
  kind: Allowance,
  added: Int,
  limit: Int,
) -> Bool {
  used = used_today(after, tx.user_id, kind, tx.now)
  used == used_today(before, tx.user_id, kind, tx.now) + added
    and (added == 0 or roles.is_moderator(tx.role) or used <= limit)
}
