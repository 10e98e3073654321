import test_tabs { css }
import server/scenarios { anonymous, kill, start, wait }
import ./account { joined }
import ./cast { hiding_of, marked_for, moderator, reply_by, report_of, rewording, thread_by }
import ./main { play }
import ./threads

with scenarios

test "a report marks just that wording, for just its reporter, and outlasts a restart" {
  play(() => {
    (reg, ann, mo) = (joined("reg"), joined("ann"), moderator("mo"))
    id = thread_by(reg, "Slugs", ["Help", "You idiot", "Fool"])
    ann.send(report_of(id, 2))
    kill()
    start([])
    expect [ann, reg, mo].map(client => marked_for(client, id)) == [[2], [], []]

    _ = reg.send(rewording(id, 2, "You idiot", "Well said"))
    mo.send(report_of(id, 2, revision: 1))
    expect marked_for(ann, id).is_empty() and marked_for(mo, id).is_empty()
    expect mo.send(Server.threads.history(id, 2)).map(it => it.is_reported_by_me) == [true, false]
    ann.send(report_of(id, 2, revision: 2))
    expect marked_for(ann, id) == [2]
  })
}

test "a report needs an account, another's wording that's in view, and a short enough note" {
  play(() => {
    (reg, ann, mo) = (joined("reg"), joined("ann"), moderator("mo"))
    id = thread_by(reg, "Slugs", ["Help", "Pills"])
    _ = mo.send(hiding_of(id, 2))
    expect anonymous().send(report_of(id, 1)) fails e and e.kind is :signed_out
    expect reg.send(report_of(id, 1)) fails e and e.message == "You can't report your own post."
    for client in [copy ann, mo] {
      expect client.send(report_of(id, 2)) fails e and e.message.contains("hidden this post")
    }

    for missing in [
      report_of(id, 1, revision: 0),
      report_of(id, 1, revision: 2),
      report_of(id, 3),
    ] {
      expect ann.send(missing) fails e and e.kind is :not_found
    }

    fields = `"thread_id":1,"seen":{"number":1,"revision":1},"reason":"spam"`
    expect ann.post("/_calls/reporting/file", "\{{fields},\"note\":\"{"🐌".repeat(501)}\"}")
        .status()
      == 400
    expect marked_for(ann, id).is_empty()
    expect ann.post("/_calls/reporting/file", "\{{fields},\"note\":\"{"🐌".repeat(500)}\"}")
        .status()
      == 200
    expect marked_for(ann, id) == [1]
  })
}

// ## The form

test "a member reports another's post from its thread, and then sees that they have"
    with test_tabs {
  play(() => {
    (reg, ann) = (joined("reg"), joined("ann"))
    id = thread_by(reg, "Slugs", ["Help", "You idiot", "Pills"])
    reply_by(ann, id, "Steady on")
    _ = moderator("mo").send(hiding_of(id, 3))
    tab = ann.open_tab("/threads/{id}")
    expect [1, 2, 3, 4].filter(number => tab.is_visible("Report post {number}")) == [1, 2]

    tab.click("Report post 2")
    tab.click("Send report")
    tab.type("Reason", "Abuse")
    tab.type("Note", "x".repeat(501))
    tab.click("Send report")
    expect tab.is_visible("Write a note of up to 500 characters.")
      and marked_for(ann, id).is_empty()

    tab.type("Note", each("", "x".repeat(500)))
    tab.click("Send report")
    expect tab.texts(css(".reported-mark")) == ["You reported this"]
    expect tab.has_text(css("#post-2"), "You reported this")
    expect not tab.is_visible("Report post 2") and not tab.is_visible("Send report")
  })
}

test "a report names the wording that was there when its form was opened" with test_tabs {
  play(() => {
    reg = joined("reg")
    tab = moderator("mo").open_tab("/threads/{thread_by(reg, "Slugs", ["Help", "You idiot"])}")
    tab.click("Report post 2")
    tab.type("Reason", "Abuse")
    _ = reg.send(rewording(1, 2, "You idiot", "Well said"))
    wait(2s)
    expect tab.has_text(css("dialog"), "Your report is about the wording that you saw.")
    tab.click("Send report")
    expect tab.is_visible("Report post 2") and not tab.is_visible("You reported this")
    tab.click("History of post 2")
    expect tab.texts(css("dialog .post:has(.reported-mark) .post-body")) == ["You idiot"]
  })
}

test "a note stays when its post is hidden, and the report is refused" with test_tabs {
  play(() => {
    tab = joined("ann").open_tab("/threads/{thread_by(joined("reg"), "Slugs", ["Help", "Pills"])}")
    tab.click("Report post 2")
    tab.type("Reason", "Spam")
    tab.type("Note", "Third time today")
    _ = moderator("mo").send(hiding_of(1, 2))
    wait(2s)
    tab.click("Send report")
    expect tab.is_visible("A moderator has hidden this post already.")
    expect tab.value("Note") == "Third time today"
  })
}
