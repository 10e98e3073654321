// The people in most scenes, and the calls that they make most often.
import server/scenarios { TestClient }
import ./people { invited }
import ./posting
import ./patrol

pub fn moderator(name: Str) -> TestClient { invited(name, :moderator).0 }

// Starts a thread whose posts have these bodies, and returns its id.
pub fn thread_by(author: TestClient, title: Str, bodies: [Str]) -> Int {
  id = author.send(Server.posting.start_thread(title, bodies[0]))
  for body in bodies[1..] { reply_by(author, id, body) }
  id
}

pub fn reply_by(author: TestClient, thread_id: Int, body: Str) {
  _ = author.send(Server.posting.reply(thread_id, body))
}

// The bodies of the posts that a moderator is offered in a thread.
pub fn offered_to(client: TestClient, thread_id: Int) -> List<Text> {
  client.send(Server.patrol.run(thread_id)).posts.map(post => Text(post.wording.body))
}
