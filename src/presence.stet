// Which thread each moderator has open, so that two who patrol at once don't read the same run.
// It's only a hint, and stops nobody.
import server/backend { Now, Tx, User }
import ./access
import ./account
import ./state { State, Visit }

pub data Teammate { name: Text, thread_id: Int }

// A page announces itself every 30 seconds, so this allows for one that's missed.
const visit_lasts = 75s

// `thread_id` is none if the moderator has no run open.
export mutation announce(edit db: State, edit tx: Tx, thread_id: Int?) {
  access.check_moderator(tx.role)
  id = thread_id else return db.visits.remove(tx.user_id)
  db.visits.put(tx.user_id, Visit { thread_id: id, until: tx.now + visit_lasts })
}

export query teammates(user: User, db: State, now: Now) -> List<Teammate> {
  access.check_moderator(user.role)
  db.visits.all()
    .to_list()
    .filter(((id, visit)) => id != user.id and now < visit.until)
    .map(((id, visit)) => Teammate { name: account.name_of(db, id), thread_id: visit.thread_id })
}
