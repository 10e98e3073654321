// Writing in the forum.
import server/backend { Tx }
import server/private_rows { Private }
import ./state { State }
import ./wording { Body, Title, Wording }

// Returns the new thread's id.
export mutation start_thread(edit db: State, edit tx: Tx, title: Title, body: Body) -> Int {
  thread = db.wordings.size() + 1
  db.wordings.insert((thread, 1, 1), Private(tx.user_id, Wording { title, body }))
  thread
}
