import tasks
import test_tabs
import server/scenarios { anonymous, kill, start }
import ./account { UserName, joined, signed_in }
import ./cast { rewording }
import ./forum
import ./main { play }

with scenarios

test "a thread is started once, even if it's sent again after the server is killed" {
  play(() => {
    ann = joined("ann")
    same_call = ann.with_header("idempotency-key", "k1")
    starting = Server.posting.start_thread("Slugs", "They ate the lot.")
    expect same_call.send(starting) == 1
    kill()
    start([])
    expect same_call.send(starting) == 1
    expect ann.send(starting) == 2
    expect anonymous().send(starting) fails e and e.kind is :signed_out
  })
}

test "replies that are sent at once each get a number of their own" {
  play(() => {
    members = ["ann", "bo", "cy"].map(name => joined(name))
    id = members[0].send(Server.posting.start_thread("Slugs", "They ate the lot."))
    simulate(only: [], () => {
      numbers = tasks.map_index(3, i => members[i].send(Server.posting.reply(id, "Mine too.")))
      expect numbers.sorted() == [2, 3, 4]
    })
  })
}

test "only its author edits a post, and not over a newer edit" {
  play(() => {
    ann = joined("ann")
    id = ann.send(Server.posting.start_thread("Slugs", "They ate the lot."))
    _ = ann.send(Server.posting.reply(id, "Beer?"))
    expect signed_in("admin").send(rewording(id, 2, "Beer?", "Salt?")) fails e
      and e.message == "You can only edit your own posts."
    expect ann.send(rewording(id, 2, "Beer?", "Copper?")).body == "Copper?"
    expect ann.send(rewording(id, 2, "Beer?", "Wool?")) fails e and e.code == "changed_elsewhere"
  })
}

test "a thread keeps a title, a reply gets none, and both have to exist" {
  play(() => {
    ann = joined("ann")
    id = ann.send(Server.posting.start_thread("Slugs", "Help"))
    _ = ann.send(Server.posting.reply(id, "Help"))
    (titled, plain) = (Wording { title: "Slugs", body: "Help" }, Wording { body: "Help" })
    expect ann.send(Server.posting.reword(id, 1, Edit.of(titled, plain))) fails e
      and e.message == "A thread needs a title."
    expect ann.send(Server.posting.reword(id, 2, Edit.of(plain, titled))) fails e
      and e.message == "A reply has no title."
    expect ann.send(Server.posting.reply(9, "Hi")) fails e
      and e.message == "There's no such thread."
    expect ann.send(rewording(id, 3, "Hi", "Ho")) fails e and e.message == "There's no such post."
  })
}

// ## Blank titles

test "a title is refused just if it would be blank as a name" {
  play(() => {
    (ann, was) = (joined("ann"), Wording { title: "Slugs", body: "Help" })
    id = ann.send(Server.posting.start_thread("Slugs", "Help"))
    title =
      each("\u{200b}", " \u{200c}\u{200d}\n", "\u{2060}\u{feff}\u{a0}", "Slugs\u{200b}", "\u{ad}")
    status = if UserName.of(title) is none { 400 } else { 200 }
    expect ann.post_call(Server.posting.start_thread(title, "Help")).status() == status
    editing = Server.posting.reword(id, 1, Edit.of(was, Wording { ..was, title }))
    expect ann.post_call(editing).status() == status
  })
}

test "each form refuses a title of a zero-width space, as it does one of spaces" with test_tabs {
  play(() => {
    (ann, is_edit, title) = (joined("ann"), each(false, true), each("  ", "\u{200b}"))
    _ = ann.send(Server.posting.start_thread("Slugs", "Help"))
    tab = ann.open_tab(if is_edit { "/threads/1" } else { "/new" })
    if is_edit { tab.click("Edit post 1") } else { tab.type("Your post", "Help") }
    tab.type("Title", title)
    tab.click(if is_edit { "Save" } else { "Start thread" })

    // The edit's form sends spaces as no title at all.
    is_missing = is_edit and title == "  "
    expect tab.is_visible(
      if is_missing { "A thread needs a title." } else { "Enter a title of up to 120 characters." }
    )
    expect ann.send(Server.forum.list("", none)).threads.map(it => it.title) == ["Slugs"]
  })
}
