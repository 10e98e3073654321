// The part of `State.rules` that says how a name, or a standing that's set by hand, may change.
import server/saved_state { Tx }
import ./account_change { Setting }
import ./roles
import ./state { State }

pub fn keep_names(before: State, after: State, edit tx: Tx) {
  (user_id, is_moderator) = (copy tx.user_id, roles.is_moderator(tx.role))

  only_own_name = after.names.all_changes(before.names, (member_id, _, _) => member_id == user_id)
  tx.guard_rule("only moderators can set someone else's name", only_own_name or is_moderator)

  names_stay = after.names.all_changes(
    before.names,
    (member_id, _, now) => now is not none or tx.members.get(member_id) is none,
  )
  tx.guard_rule("a name stays as long as its account", names_stay)

  fair_names = after.names.all_changes(
    before.names,
    (member_id, was, now) => was is none or now is none or outranks(tx, member_id),
  )
  kept_fair_names = tx.keeps_rule("a name is only changed by someone of a higher rank", fair_names)
  proved require kept_fair_names

  logged_names = after.names.all_changes(before.names, (member_id, was, now) => {
    (some(_), some(name)) = (was, now) else return true
    is_logged(before, after, member_id, :name(name))
  })

  kept_logged_names = tx.keeps_rule("a change of name is logged", logged_names)
  proved require kept_logged_names
}

pub fn keep_standings(before: State, after: State, edit tx: Tx) {
  is_moderator = roles.is_moderator(tx.role)

  fair_trust = after.trust.all_changes(before.trust, (_, _, _) => is_moderator)
  kept_fair_trust = tx.keeps_rule("only a moderator says who is a regular", fair_trust)
  proved require kept_fair_trust

  from_above = after.trust.all_changes(
    before.trust,
    (member_id, _, now) => now is none or outranks(tx, member_id),
  )
  kept_from_above = tx.keeps_rule("a standing is only set by someone of a higher rank", from_above)
  proved require kept_from_above

  logged_trust = after.trust.all_changes(before.trust, (member_id, _, now) => {
    set_to = now else return not after.names.has(member_id)  // It goes with a withdrawn invitation.
    is_logged(before, after, member_id, :standing(set_to))
  })

  kept_logged_trust = tx.keeps_rule("a standing that's set by hand is logged", logged_trust)
  proved require kept_logged_trust
}

pub fn keep_account_changes(before: State, after: State, edit tx: Tx) {
  (user_id, is_moderator) = (copy tx.user_id, roles.is_moderator(tx.role))

  true_changes = after.account_changes.all_changes(before.account_changes, (_, was, now) => {
    entry = now else return false
    was is none and is_moderator and entry.moderator_id == user_id and entry.at == tx.now
  })

  kept_true_changes =
    tx.keeps_rule("a change to an account is logged by its moderator, for good", true_changes)
  proved require kept_true_changes
}

fn outranks(tx: Tx, member_id: Str) -> Bool {
  member_id != tx.user_id and (tx.members.get(member_id)?.role else 0) < tx.role
}

// Whether this change adds an entry to the log, which says that this was set for that member.
fn is_logged(before: State, after: State, member_id: Str, setting: Setting) -> Bool {
  id = before.account_changes.size() + 1
  entry = after.account_changes.get(id) else return false
  not before.account_changes.has(id)
    and entry.member_id == member_id
    and entry.member_name == (before.names.get(member_id) else "")
    and entry.setting == setting
}
