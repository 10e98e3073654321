import test_tabs { css }
import server/scenarios { anonymous, wait }
import ./account { joined }
import ./main { play }
import ./posting

with scenarios

test "threads are listed by their latest post, with their replies counted" with test_tabs {
  play(() => {
    (ann, bo) = (joined("ann"), joined("bo"))
    expect ann.open_tab("/").is_visible("Nobody has posted yet. Start the first thread.")
    slugs = ann.send(Server.posting.start_thread("Slugs", "They ate the lot."))
    _ = bo.send(Server.posting.start_thread("Seed swap", "On Sunday."))
    wait(5m)
    for body in ["Beer?", "Copper?"] { _ = bo.send(Server.posting.reply(slugs, body)) }

    tab = ann.open_tab("/")
    expect tab.texts(css(".thread-title")) == ["Slugs", "Seed swap"]
    expect tab.texts(css(".reply-count")) == ["2 replies", "0 replies"]
    expect tab.texts(css("li small"))
      == ["Started by ann · bo replied now", "Started by bo · 5 minutes ago"]
    expect anonymous().send(Server.forum.list("", none)) fails e and e.kind is :signed_out
  })
}

test "older threads are a page away, and a search starts from the top" with test_tabs {
  play(() => {
    ann = joined("ann")
    for number in 1..=32 {
      _ = ann.send(Server.posting.start_thread("Plot {number}", "To let."))
    }

    tab = ann.open_tab("/")
    expect tab.count(css(".thread-title")) == 30
    tab.click("Older threads")
    expect tab.texts(css(".thread-title")) == ["Plot 2", "Plot 1"]
    tab.type("Search titles", "31 plot")
    wait(1s)
    expect tab.texts(css(".thread-title")) == ["Plot 31"]
    tab.type("Search titles", "shed")
    wait(1s)
    expect tab.is_visible("No title has those words.")
  })
}

test "a search can be as long as a title, and no longer" {
  play(() => {
    (ann, title) = (joined("ann"), "é ".repeat(60))
    _ = ann.send(Server.posting.start_thread(title, "Help"))
    expect ann.send(Server.forum.list(title, none)).threads.size == 1

    search = "é ".repeat(each(61, 100_000))
    expect ann.post("/_calls/forum/list", "\{\"search\":\"{search}\"}").status() == 400
  })
}
