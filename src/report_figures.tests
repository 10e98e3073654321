// What People says of how each person's reports have turned out.
import calls { Seen }
import test_tabs { BrowserTab, css }
import server/scenarios { TestClient, kill, start, wait }
import ../share/reasons { Reason }
import ./account { joined }
import ./cast { clear_by, hiding_of, moderator, regular, reply_by, report_of, rewording, thread_by }
import ./deciding
import ./decision { SeenPost }
import ./main { play }
import ./patrol_log
import ./people { invited }
import ./post { Hiding }
import ./reporting

with scenarios, test_tabs

fn names_in(tab: BrowserTab) -> List<Text> { tab.texts(css("tbody tr > :first-child")) }

// Their cell under Reports, once an open People has had time to follow any change.
fn figures_of(tab: BrowserTab, name: Str) -> Text {
  wait(3s)
  copy tab.texts(css("td.reports-cell"))[names_in(tab).find(name) else panic("not listed")]
}

fn hide_by(client: TestClient, thread_id: Int, number: Int, reason: Reason, revision: Int = 1) {
  _ = client.send(Server.deciding.hide(thread_id, [SeenPost { number, revision }], reason))
}

test "the figures follow reports, a hiding, a Clear, a restart, an Undo and a Restore" {
  play(() => {
    (mo, pat, ann) = (moderator("mo"), moderator("pat"), joined("ann"))
    id = thread_by(regular("reg"), "Slugs", ["Help", "Beer?", "Wool?"])
    clear_by(mo, id)
    tab = mo.open_tab("/people")
    expect figures_of(tab, "ann") == ""
    for number in 1..=3 { ann.send(report_of(id, number)) }
    expect figures_of(tab, "ann") == "3 sent, 0 dismissed, 0 upheld"
    expect figures_of(tab, "reg") == ""
    expect mo.open_tab("/patrol").texts(css(".stats dt, .stats dd"))[..2] == ["Waiting posts", "3"]

    _ = mo.send(hiding_of(id, 3))
    clear_by(mo, id)
    expect figures_of(tab, "ann") == "3 sent, 2 dismissed, 1 upheld"
    kill()
    start([])
    tab.reload()
    expect figures_of(tab, "ann") == "3 sent, 2 dismissed, 1 upheld"

    mo.send(Server.patrol_log.undo(3))
    expect figures_of(tab, "ann") == "3 sent, 0 dismissed, 1 upheld"
    pat.send(Server.deciding.restore(id, 3, Seen.of(Hiding { reason: :spam, decision_id: 2 })))
    expect figures_of(tab, "ann") == "3 sent, 0 dismissed, 0 upheld"
  })
}

test "hiding a post for any reason upholds its reports, except while one is dismissed" {
  play(() => {
    (mo, pat, ann, sue) = (moderator("mo"), moderator("pat"), joined("ann"), regular("sue"))
    id = thread_by(regular("reg"), "Slugs", ["You idiot"])
    ann.send(report_of(id, 1))
    clear_by(mo, id)
    sue.send(Server.reporting.file(id, SeenPost { number: 1, revision: 1 }, :spam, none))
    hide_by(pat, id, 1, :abuse)

    tab = mo.open_tab("/people")
    expect figures_of(tab, "ann") == "1 sent, 1 dismissed, 0 upheld"
    expect figures_of(tab, "sue") == "1 sent, 0 dismissed, 1 upheld"
    mo.send(Server.patrol_log.undo(1))
    expect figures_of(tab, "ann") == "1 sent, 0 dismissed, 1 upheld"
  })
}

test "repeats and refusals aren't counted, and hiding a thread upholds no report of a reply" {
  play(() => {
    (mo, ann, reg) = (moderator("mo"), joined("ann"), regular("reg"))
    id = thread_by(regular("sue"), "Slugs", ["Help"])
    reply_by(reg, id, "You idiot")
    for _ in 0..2 { ann.send(report_of(id, 2)) }
    too_long = `{"thread_id":1,"seen":{"number":1,"revision":1},"reason":"spam","note":"NOTE"}`
    refusal = ann.post("/_calls/reporting/file", too_long.replace("NOTE", "x".repeat(501)))
    expect refusal.body.contains("up to 500 characters")
    _ = reg.send(rewording(id, 2, "You idiot", "You fool"))
    ann.send(report_of(id, 2, revision: 2))

    tab = mo.open_tab("/people")
    hide_by(mo, id, 1, :spam)
    expect figures_of(tab, "ann") == "2 sent, 0 dismissed, 0 upheld"
    hide_by(mo, id, 2, :abuse, revision: 2)
    expect figures_of(tab, "ann") == "2 sent, 0 dismissed, 2 upheld"
  })
}

// Has someone report some new posts, and a moderator dismiss the first few reports.
fn report_posts(
  reporter: TestClient,
  sent: Int,
  dismissed: Int,
  author: TestClient,
  judge: TestClient,
) {
  id = thread_by(author, "Slugs", List.filled(sent, Text("Help")))
  for number in 1..=sent {
    reporter.send(report_of(id, number))
    if number == dismissed { clear_by(judge, id) }
  }
}

test "the column sorts by the number dismissed, counts everyone, and fits on a phone" {
  set_time_limit(2m)
  play(() => {
    (mo, pat, reg, (sue, sue_id)) =
      (moderator("mo"), moderator("pat"), regular("reg"), invited("sue"))
    mo.send(Server.people.set_trust(sue_id, :always_regular))
    report_posts(sue, sent: 2, dismissed: 2, reg, mo)
    report_posts(joined("ann"), sent: 3, dismissed: 1, reg, mo)
    report_posts(pat, sent: 1, dismissed: 1, reg, pat)
    mo.send(Server.people.set_disabled(sue_id, true))

    tab = mo.open_tab("/people")
    for _ in 0..2 { tab.click("Reports") }
    expect names_in(tab) == ["sue", "ann", "pat", "Admin", "mo", "reg"]
    expect tab.texts(css("td.reports-cell")) == [
      "2 sent, 2 dismissed, 0 upheld",
      "3 sent, 1 dismissed, 0 upheld",
      "1 sent, 1 dismissed, 0 upheld",
      "",
      "",
      "",
    ]

    width = each(320, 390)
    tab.resize(width, 1_400)
    figures = tab.bounding_boxes(css(".report-figures"))
    expect figures.size == 3
      and figures.all(box => 0.0 <= box.x and box.x + box.width <= F64(width))
  })
}

test "numbers sort by value in both directions, and the search doesn't read them" {
  play(() => {
    (mo, reg) = (moderator("mo"), regular("reg"))
    for (name, sent, dismissed) in [
      ("ann", 10, 10), ("bo", 12, 0), ("cy", 9, 9), ("di", 1, 1), ("ed", 2, 0),
    ] {
      report_posts(joined(name), sent, dismissed, reg, mo)
    }

    tab = mo.open_tab("/people")
    tab.click("Reports")
    expect names_in(tab) == ["ed", "bo", "di", "cy", "ann", "Admin", "mo", "reg"]
    tab.click("Reports")
    expect names_in(tab) == ["ann", "cy", "di", "bo", "ed", "Admin", "mo", "reg"]
    tab.type("Search", "12")
    wait(1s)
    expect not names_in(tab).has("bo")
    tab.type("Search", "moderator")
    wait(1s)
    expect names_in(tab) == ["Admin", "mo"]
  })
}

test "twenty dismissed reports cost a member nothing, and People is still refused to members" {
  play(() => {
    (mo, ann, reg) = (moderator("mo"), joined("ann"), regular("reg"))
    report_posts(ann, sent: 20, dismissed: 20, reg, mo)
    tab = mo.open_tab("/people")
    expect figures_of(tab, "ann") == "20 sent, 20 dismissed, 0 upheld"
    expect tab.texts(css("tbody tr"))[1].starts_with("ann ann@example.com Newcomer")
    id = thread_by(reg, "Seeds", ["Swap?"])
    expect ann.send(report_of(id, 1)) fails e and e.message.contains("20 reports a day")

    wait(15h)  // A scene begins at 9:00.
    report_posts(ann, sent: 20, dismissed: 0, reg, mo)
    expect figures_of(tab, "ann") == "40 sent, 20 dismissed, 0 upheld"
    for member in [ann, reg] {
      expect member.send(Server.people.list()) fails e and e.kind is :forbidden
    }
  })
}

test "a moderator's figures leave out the reports of their own posts, however those turn out" {
  play(() => {
    (mo, pat, ann, sue) = (moderator("mo"), moderator("pat"), joined("ann"), joined("sue"))
    report_posts(ann, sent: 3, dismissed: 1, mo, pat)
    hide_by(pat, 1, 2, :abuse)
    sue.send(report_of(1, 3))
    ann.send(report_of(thread_by(regular("reg"), "Seeds", ["Swap?"]), 1))

    (mos, pats) = (mo.open_tab("/people"), pat.open_tab("/people"))
    expect figures_of(pats, "ann") == "4 sent, 1 dismissed, 1 upheld"
    expect figures_of(pats, "sue") == "1 sent, 0 dismissed, 0 upheld"
    expect figures_of(mos, "ann") == "1 sent, 0 dismissed, 0 upheld"
    expect figures_of(mos, "sue") == ""
    expect mos.has_text(css("hgroup"), "Reports of your own posts aren't counted")
  })
}
