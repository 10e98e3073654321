// The part of `State.rules` that says how the log of presses and the charts may change.
import server/saved_state { Tx }
import ./decision { Decision }
import ./roles
import ./state { State }

pub fn keep_presses(before: State, after: State, edit tx: Tx) {
  (user_id, is_moderator) = (copy tx.user_id, roles.is_moderator(tx.role))

  true_log = after.decisions.all_changes(before.decisions, (_, was, now) => {
    entry = now else return false
    is_moderator
      and entry.moderator_id == user_id
      and (was is not some(earlier) or entry == Decision { ..earlier, is_undone: true })
  })

  kept_true_log =
    tx.keeps_rule("a moderator can only add to the log, or mark their own entry undone", true_log)
  proved require kept_true_log
}

pub fn keep_charts(before: State, after: State, edit tx: Tx) {
  true_chart =
    after.backlogs.all_changes(before.backlogs, (hour, _, _) => hour == tx.now.round_down(1h))
  kept_true_chart = tx.keeps_rule("the charts change only for the present hour", true_chart)
  proved require kept_true_chart
}
