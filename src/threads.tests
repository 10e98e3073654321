import test_tabs { css }
import server/scenarios { becomes_true, wait }
import ./account { joined, signed_in }
import ./cast { hiding_of, rewording, thread_by }
import ./main { play }
import ./posting

with scenarios

test "one member starts a thread, another replies, and each can edit only their own"
    with test_tabs {
  play(() => {
    ann = joined("ann").open_tab("/")
    ann.click("New thread")
    ann.type("Title", "Slugs")
    ann.type("Your post", "They ate the lot.")
    ann.click("Start thread")

    bo = joined("bo").open_tab(ann.address())
    bo.type("Your reply", "Try beer.")
    bo.click("Post reply")
    expect bo.value("Your reply") == ""
    expect bo.is_visible("Edit post 2") and not bo.is_visible("Edit post 1")

    wait(1s)
    ann.click("Edit post 1")
    ann.type("Title", "Snails")
    ann.type("Your post", " ")
    ann.click("Save")
    expect ann.is_visible("Write a post of up to 10,000 characters.")
    ann.type("Your post", "They had shells.")
    ann.click("Save")
    expect becomes_true(2s, () => bo.texts(css("h1")) == ["Snails"])
    expect bo.texts(css(".post-body")) == ["They had shells.", "Try beer."]
    expect bo.texts(css(".author")) == ["ann", "bo"]
  })
}

test "a reply is posted once, whatever the network does" with test_tabs {
  play(() => {
    ann = joined("ann")
    tab = ann.open_tab("/threads/{ann.send(Server.posting.start_thread("Slugs", "Help"))}")
    tab.type("Your reply", "Anyone?")
    tab.set_network(each(:lost_request(1), :lost_reply(1), :repeat(5s)))
    tab.click("Post reply")
    wait(45s)
    expect tab.texts(css(".post-body")) == ["Help", "Anyone?"]
  })
}

test "the twenty-sixth post begins a second page, and its author is taken there" with test_tabs {
  play(() => {
    ann = joined("ann")
    id = ann.send(Server.posting.start_thread("Counting", "1"))
    _ = ann.send(Server.posting.start_thread("Another thread", "Not this one."))
    for number in 2..=25 { _ = ann.send(Server.posting.reply(id, "{number}")) }
    tab = ann.open_tab("/threads/{id}?page=99")
    expect tab.count(css(".post")) == 25 and not tab.is_visible("Next")
    tab.type("Your reply", "26")
    tab.click("Post reply")
    expect tab.texts(css(".post-body")) == ["26"] and tab.is_visible("Page 2 of 2")
    tab.visit("/threads/7")
    expect tab.is_visible("There's no such thread.")
  })
}

test "a reply quotes a post, and its web address becomes a link" with test_tabs {
  play(() => {
    ann = joined("ann")
    tab = ann.open_tab("/threads/{ann.send(Server.posting.start_thread("Slugs", "Help"))}")
    tab.click("Quote post 1")
    tab.type("Your reply", tab.value("Your reply") + "See https://example.org/slugs.")
    tab.click("Post reply")
    expect tab.texts(css("blockquote")) == ["ann wrote: Help"]
    expect tab.attribute(css(".post-body a"), "href") == "https://example.org/slugs"
  })
}

test "a post's earlier wordings are for its author and the moderators" with test_tabs {
  play(() => {
    (ann, bo) = (joined("ann"), joined("bo"))
    id = thread_by(ann, "Slugs", ["Help", "Ring me on 555 0100"])
    _ = ann.send(rewording(id, 2, "Ring me on 555 0100", "Ring me on Sunday"))
    expect ann.send(Server.threads.history(id, 2)).size == 2
    expect bo.send(Server.threads.history(id, 2)) fails e and e.kind is :forbidden
    expect not bo.open_tab("/threads/{id}").is_visible("History of post 2")

    tab = signed_in("admin").open_tab("/threads/{id}")
    tab.click("History of post 2")
    expect tab.texts(css("dialog .post-body")) == ["Ring me on 555 0100"]
    expect tab.has_text(css("dialog ins"), "Sunday")
  })
}

test "a half-written reply stays when its thread is hidden" with test_tabs {
  play(() => {
    ann = joined("ann")
    tab = ann.open_tab("/threads/{thread_by(ann, "Slugs", ["Help"])}")
    tab.type("Your reply", "A long answer")
    _ = signed_in("admin").send(hiding_of(1, 1))
    wait(2s)
    expect tab.is_visible("A moderator has hidden this thread, so it takes no more replies.")
    expect tab.value("Your reply") == "A long answer"
    expect not joined("bo").open_tab("/threads/1").is_visible("Your reply")
  })
}

type Interruption = thread_hidden | post_hidden | edited_elsewhere | page_filled

test "nothing that happens to a thread takes away what a member is typing in it" with test_tabs {
  play(() => {
    (ann, admin) = (joined("ann"), signed_in("admin"))
    tab = ann.open_tab("/threads/{thread_by(ann, "Slugs", ["Help", "Beer?"])}")
    (button, field) = each(
      ("Quote post 1", "Your reply"),
      ("Edit post 1", "Title"),
      ("Edit post 1", "Your post"),
      ("Edit post 2", "Your post"),
    )
    tab.click(button)
    tab.type(field, "My own words")
    match Interruption.all[each(0..4)] {
      :thread_hidden => _ = admin.send(hiding_of(1, 1))
      :post_hidden => _ = admin.send(hiding_of(1, 2))
      :edited_elsewhere => _ = ann.send(rewording(1, 2, "Beer?", "Wool?"))
      :page_filled => for _ in 0..25 { _ = admin.send(Server.posting.reply(1, "Me too")) }
    }

    wait(2s)
    expect tab.value(field) == "My own words"
  })
}

test "a post that has been edited over and over doesn't make its history too large to send" {
  play(() => {
    (ann, long) = (joined("ann"), "x".repeat(9_000))
    id = thread_by(ann, "Slugs", ["Help", "{long} 0"])
    for i in 0..30 {
      _ = ann.send(rewording(id, 2, "{long} {i}", "{long} {i + 1}"))
    }

    expect ann.send(Server.threads.history(id, 2)).sum(it => it.wording.body.size) <= 100_000
  })
}

test "each of a post's wordings is on just one page of its history" with test_tabs {
  play(() => {
    (ann, bodies) = (joined("ann"), List.filled_by(each(10, 11, 21), i => "w{i}"))
    id = thread_by(ann, "Slugs", ["Help", bodies[0]])
    for i in 1..bodies.size { _ = ann.send(rewording(id, 2, bodies[i - 1], bodies[i])) }
    tab = ann.open_tab("/threads/{id}")
    tab.click("History of post 2")
    for page, expected in bodies.chunks(10) {
      if page > 0 { tab.click("Next page") }
      expect tab.texts(css("dialog :is(.post-body, ins)")) == expected
    }
  })
}
