// The people in most scenes, and the calls that they make most often.
import calls { ExportCall }
import server/scenarios { TestClient }
import ../site/src/viewport { Viewport }
import ./account { signed_in }
import ./deciding
import ./decision { SeenPost }
import ./patrol
import ./people { invited }
import ./posting

pub fn moderator(name: Str) -> TestClient { invited(name, :moderator).0 }

pub fn regular(name: Str) -> TestClient {
  (client, id) = invited(name)
  signed_in("admin").send(Server.people.set_trust(id, :always_regular))
  client
}

// Starts a thread whose posts have these bodies, and returns its id.
pub fn thread_by(author: TestClient, title: Str, bodies: [Str]) -> Int {
  id = author.send(Server.posting.start_thread(title, bodies[0]))
  for body in bodies[1..] { reply_by(author, id, body) }
  id
}

pub fn reply_by(author: TestClient, thread_id: Int, body: Str) {
  _ = author.send(Server.posting.reply(thread_id, body))
}

// The bodies of the posts that a moderator is offered in a thread.
pub fn offered_to(client: TestClient, thread_id: Int) -> List<Text> {
  client.send(Server.patrol.run(thread_id)).posts.map(post => Text(post.wording.body))
}

// What a moderator who opened the thread now would have on their screen.
pub fn seen_by(client: TestClient, thread_id: Int) -> List<SeenPost> {
  posts = client.send(Server.patrol.run(thread_id)).posts
  posts.map(post => SeenPost { number: post.number, revision: post.revision })
}

// The Clear of a moderator who opened the thread now.
pub fn clearing_by(client: TestClient, thread_id: Int) -> ExportCall<deciding.Outcome> {
  reports = client.send(Server.patrol.run(thread_id)).posts.flat_map(post => post.reports)
  Server.deciding.clear(thread_id, seen_by(client, thread_id), reports.map(report => report.seen))
}

pub fn clear_by(client: TestClient, thread_id: Int) {
  _ = client.send(clearing_by(client, thread_id))
}

// The call that hides a post, as it was first written, for being spam.
pub fn hiding_of(thread_id: Int, number: Int) -> ExportCall<deciding.Outcome> {
  Server.deciding.hide(thread_id, [SeenPost { number, revision: 1 }], :spam)
}

// A window that any run fits in. Scenes that open a run without it have to use Chromium.
pub data TallWindow {}

pub TallWindow is Viewport {
  fn shows_end_of(self, _id: Str) -> Bool { true }
  fn scroll_toward(self, _id: Str) {}
}
