// The helpers that scenes share: their people, the calls that those make, and their tabs.
import calls { Edit, ExportCall }
import test_tabs { BrowserTab }
import server/scenarios { TestClient, wait }
import ../site/src/viewport { Viewport }
import ./account { UserName, signed_in }
import ./deciding
import ./decision { SeenPost }
import ./patrol
import ./people { invited }
import ./posting
import ./report { Note }
import ./reporting
import ./threads
import ./wording { Wording }

// ## People

pub fn moderator(name: Str) -> TestClient { invited(name, :moderator).0 }

pub fn regular(name: Str) -> TestClient {
  (client, id) = invited(name)
  signed_in("admin").send(Server.people.set_trust(id, :always_regular))
  client
}

pub fn name_change(id: Str, from: UserName, to: UserName) -> ExportCall<UserName> {
  Server.people.rename(id, Edit.of(from, to))
}

// ## Posting and reporting

// Starts a thread whose posts have these bodies, and returns its id.
pub fn thread_by(author: TestClient, title: Str, bodies: [Str]) -> Int {
  id = author.send(Server.posting.start_thread(title, bodies[0]))
  for body in bodies[1..] { reply_by(author, id, body) }
  id
}

pub fn reply_by(author: TestClient, thread_id: Int, body: Str) {
  _ = author.send(Server.posting.reply(thread_id, body))
}

pub fn rewording(thread_id: Int, number: Int, from: Str, to: Str) -> ExportCall<Wording> {
  Server.posting.reword(thread_id, number, Edit.of(Wording { body: from }, Wording { body: to }))
}

// The call that reports a post for abuse.
pub fn report_of(
  thread_id: Int,
  number: Int,
  revision: Int = 1,
  note: Note? = none,
) -> ExportCall<()> {
  Server.reporting.file(thread_id, SeenPost { number, revision }, :abuse, note)
}

// The posts on a thread's first page that are marked as reported by this person.
pub fn marked_for(client: TestClient, thread_id: Int) -> List<Int> {
  posts = client.send(Server.threads.read(thread_id, 1)).posts
  posts.filter(post => post.is_reported_by_me).map(post => post.number)
}

// ## Patrolling

// Each thread's title, when its wait began, and how many of its posts wait and are reported.
pub fn queue_of(client: TestClient) -> List<Text> {
  client.send(Server.patrol.queue())
    .map(it => "{it.title} {hour_and_minute(it.waiting_since)} {it.waiting} {it.reported}")
}

fn hour_and_minute(at: Moment) -> Text { "{at}"[11..16] }

// The bodies of the posts that a moderator is offered in a thread.
pub fn offered_to(client: TestClient, thread_id: Int) -> List<Text> {
  client.send(Server.patrol.run(thread_id)).posts.map(post => Text(post.wording.body))
}

// Whose reports are drawn in a moderator's run.
pub fn reporters_in(client: TestClient, thread_id: Int) -> List<Text> {
  posts = client.send(Server.patrol.run(thread_id)).posts
  posts.flat_map(post => post.reports.map(report => report.reporter))
}

// What a moderator who opened the thread now would have on their screen.
pub fn seen_by(client: TestClient, thread_id: Int) -> List<SeenPost> {
  posts = client.send(Server.patrol.run(thread_id)).posts
  posts.map(post => SeenPost { number: post.number, revision: post.revision })
}

// The Clear of a moderator who opened the thread now.
pub fn clearing_by(client: TestClient, thread_id: Int) -> ExportCall<deciding.Outcome> {
  reports = client.send(Server.patrol.run(thread_id)).posts.flat_map(post => post.reports)
  Server.deciding.clear(thread_id, seen_by(client, thread_id), reports.map(report => report.seen))
}

pub fn clear_by(client: TestClient, thread_id: Int) {
  _ = client.send(clearing_by(client, thread_id))
}

// The call that hides a post, as it was first written, for being spam.
pub fn hiding_of(thread_id: Int, number: Int) -> ExportCall<deciding.Outcome> {
  Server.deciding.hide(thread_id, [SeenPost { number, revision: 1 }], :spam)
}

// ## Tabs

// Waits until the run has settled, so that it can be pressed.
pub fn open_run(client: TestClient, thread_id: Int) -> BrowserTab {
  tab = client.open_tab("/patrol/{thread_id}")
  wait(1s)
  tab
}

// For scenes that measure the page, which run in Chromium.
pub fn open_window(
  client: TestClient,
  address: Str,
  width: Int = 1280,
  height: Int = 800,
) -> BrowserTab {
  tab = client.open_tab("/account")
  tab.resize(width, height)
  tab.set_frame_rate(5)
  tab.visit(address)
  wait(1s)
  tab
}

// Gives the page time to settle afterward, as someone who reads it would.
pub fn press(tab: BrowserTab, label: Str) {
  tab.click(label)
  wait(2s)
}

// A window that any run fits in. Scenes that open a run without it have to use Chromium.
pub data TallWindow {}

pub TallWindow is Viewport {
  fn shows_end_of(self, _id: Str) -> Bool { true }
  fn scroll_toward(self, _id: Str) {}
}
