import calls { ExportCall }
import tasks
import server/scenarios { anonymous, kill, start }
import ./account { joined, signed_in }
import ./main { play }

with scenarios

test "a thread is started once, even if it's sent again after the server is killed" {
  play(() => {
    ann = joined("ann")
    same_call = ann.with_header("idempotency-key", "k1")
    starting = Server.posting.start_thread("Slugs", "They ate the lot.")
    expect same_call.send(starting) == 1
    kill()
    start([])
    expect same_call.send(starting) == 1
    expect ann.send(starting) == 2
    expect anonymous().send(starting) fails e and e.kind is :signed_out
  })
}

pub fn rewording(thread_id: Int, number: Int, from: Str, to: Str) -> ExportCall<Wording> {
  Server.posting.reword(thread_id, number, Edit.of(Wording { body: from }, Wording { body: to }))
}

test "replies that are sent at once each get a number of their own" {
  play(() => {
    members = ["ann", "bo", "cy"].map(name => joined(name))
    id = members[0].send(Server.posting.start_thread("Slugs", "They ate the lot."))
    simulate(only: [], () => {
      numbers = tasks.map_index(3, i => members[i].send(Server.posting.reply(id, "Mine too.")))
      expect numbers.sorted() == [2, 3, 4]
    })
  })
}

test "only its author edits a post, and not over a newer edit" {
  play(() => {
    ann = joined("ann")
    id = ann.send(Server.posting.start_thread("Slugs", "They ate the lot."))
    _ = ann.send(Server.posting.reply(id, "Beer?"))
    expect signed_in("admin").send(rewording(id, 2, "Beer?", "Salt?")) fails e
      and e.message == "You can only edit your own posts."
    expect ann.send(rewording(id, 2, "Beer?", "Copper?")).body == "Copper?"
    expect ann.send(rewording(id, 2, "Beer?", "Wool?")) fails e and e.code == "changed_elsewhere"
  })
}

test "a thread keeps a title, a reply gets none, and both have to exist" {
  play(() => {
    ann = joined("ann")
    id = ann.send(Server.posting.start_thread("Slugs", "Help"))
    _ = ann.send(Server.posting.reply(id, "Help"))
    (titled, plain) = (Wording { title: "Slugs", body: "Help" }, Wording { body: "Help" })
    expect ann.send(Server.posting.reword(id, 1, Edit.of(titled, plain))) fails e
      and e.message == "A thread needs a title."
    expect ann.send(Server.posting.reword(id, 2, Edit.of(plain, titled))) fails e
      and e.message == "A reply has no title."
    expect ann.send(Server.posting.reply(9, "Hi")) fails e
      and e.message == "There's no such thread."
    expect ann.send(rewording(id, 3, "Hi", "Ho")) fails e and e.message == "There's no such post."
  })
}
