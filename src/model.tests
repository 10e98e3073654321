// Compares the server with a plain model of the patrol, over generated histories. The model is
// written from NOTES.md, and shares no code with the server.
import calls { Edit, Seen }
import server/scenarios { TestClient, wait }
import ./cast { moderator, seen_by }
import ./deciding
import ./decision { SeenPost }
import ./main { play }
import ./patrol
import ./people { invited }
import ./posting
import ./threads
import ./wording { Wording }

// Mo and Pat moderate, Reg is a regular, and Newt is a newcomer.
type Person = mo | pat | reg | newt
type Deed = write | reword | look | clear | look_and_clear | hide | restore

// `pick` chooses the thread or the post.
type Step { who: Person, deed: Deed, pick: u8 }

type ModelPost {
  thread: Int,
  number: Int,
  author: Person,
  text: Text,  // No two wordings have the same.
  since: Int,
  readers: Set<Person> = Set(),
  is_hidden: Bool = false,
}

fn ModelPost.is_unchecked(self) -> Bool {
  not @is_hidden and @readers.size < if @author is :newt { 2 } else { 1 }
}

fn ModelPost.is_for(self, who: Person) -> Bool {
  @is_unchecked() and @author != who and not @readers.has(who)
}

// What a moderator last looked at. The model goes by `texts`, and the server is sent `run`.
type Screen { thread: Int = 1, texts: List<Text> = [], run: List<SeenPost> = [] }

type World {
  clients: List<TestClient>,
  posts: List<ModelPost> = [],
  screens: List<Screen> = [Screen {}, Screen {}],
  time: Int = 0,
}

fn World.new() -> World {
  (mo, (reg, reg_id), (newt, newt_id)) = (moderator("mo"), invited("reg"), invited("newt"))
  mo.send(Server.people.set_trust(reg_id, :always_regular))
  mo.send(Server.people.set_trust(newt_id, :always_newcomer))
  var world = World { clients: [mo, moderator("pat"), reg, newt] }
  for author in [Person.newt, Person.reg] {
    text = world.tick()
    thread = world.clients[Int(author)].send(Server.posting.start_thread("A thread", text))
    world.posts.push(ModelPost { thread, number: 1, author, text, since: world.time })
  }

  world
}

// Moves time on, and gives a wording that hasn't been used.
fn World.tick(edit self) -> Text {
  wait(1s)
  @time += 1
  "Written at {@time}"
}

fn World.write(edit self, author: Person, thread: Int) {
  text = @tick()
  call = Server.posting.reply(thread, text)
  if @posts.any(post => post.thread == thread and post.number == 1 and post.is_hidden) {
    expect @clients[Int(author)].send(call) fails e and e.kind is :forbidden
    return
  }

  number = @clients[Int(author)].send(call)
  @posts.push(ModelPost { thread, number, author, text, since: @time })
}

fn World.reword(edit self, index: Int) {
  text = @tick()
  edit post = @posts[index]
  was = Wording { title: if post.number == 1 { "A thread" } else { none }, body: post.text }
  call =
    Server.posting.reword(post.thread, post.number, Edit.of(was, Wording { ..was, body: text }))
  expect (@clients[Int(post.author)].send(call) fails _) == post.is_hidden
  if post.is_hidden { return }
  if not post.is_unchecked() { post.since = @time }
  post.text = text
  post.readers = Set()
}

fn World.look(edit self, who: Person, thread: Int) {
  offered = @posts.filter(post => post.thread == thread and post.is_for(who))
  texts = offered[..min(offered.size, 20)].map(post => post.text)
  @screens[Int(who)] = Screen { thread, texts, run: seen_by(@clients[Int(who)], thread) }
}

fn World.clear(edit self, who: Person) {
  screen = @screens[Int(who)]
  _ = @clients[Int(who)].send(Server.deciding.clear(screen.thread, screen.run))
  for edit post in @posts {
    if post.is_for(who) and screen.texts.has(post.text) { _ = post.readers.add(who) }
  }
}

fn World.set_hidden(edit self, who: Person, index: Int, is_hidden: Bool) {
  edit post = @posts[index]
  if post.author == who { return }
  client = @clients[Int(who)]
  page = client.send(Server.threads.read(post.thread, (post.number + 24) / 25))
  shown = page.posts[(post.number - 1) % 25]
  if is_hidden {
    seen = SeenPost { number: post.number, revision: shown.revision }
    _ = client.send(Server.deciding.hide(post.thread, [seen], :spam))
  } else if shown.hiding_to_restore is some(hiding) {
    client.send(Server.deciding.restore(post.thread, post.number, Seen.of(hiding)))
  }

  post.is_hidden = is_hidden
}

fn World.take_step(edit self, step: Step) {
  (thread, index) = (Int(step.pick) % 2 + 1, Int(step.pick) % @posts.size)
  on_duty = Person.all[Int(step.who) % 2]
  match step.deed {
    :write => @write(step.who, thread)
    :reword => @reword(index)
    :look => @look(on_duty, thread)
    :clear => @clear(on_duty)
    :look_and_clear => {
      @look(on_duty, thread)
      @clear(on_duty)
    }
    :hide => @set_hidden(on_duty, index, true)
    :restore => @set_hidden(on_duty, index, false)
  }
}

// Each waiting thread's id, with how many of its posts are unchecked and how many are for `who`.
fn World.queue_for(self, who: Person) -> List<(Int, Int, Int)> {
  unchecked = @posts.filter(post => post.is_unchecked()).sorted_by(post => post.since)
  var queue = List<(Int, Int, Int)>()
  for oldest in unchecked {
    if queue.any(row => row.0 == oldest.thread) { continue }
    in_thread = unchecked.filter(post => post.thread == oldest.thread)
    queue.push((oldest.thread, in_thread.size, in_thread.count(post => post.is_for(who))))
  }

  queue
}

test "each moderator's queue agrees with the model" (steps: List<Step>) with scenarios {
  set_time_limit(5m)
  play(() => {
    var world = World()
    for step in steps {
      world.take_step(step)
      for who in [Person.mo, Person.pat] {
        queue = world.clients[Int(who)].send(Server.patrol.queue())
        expect queue.map(row => (row.id, row.waiting, row.for_me)) == world.queue_for(who)
      }
    }
  })
}
