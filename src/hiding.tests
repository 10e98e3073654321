// The page's ways to hide a post.
import test_tabs
import server/scenarios { wait }
import ./account { joined }
import ./cast { moderator, offered_to, thread_by }
import ./main { play }

with scenarios, test_tabs

test "a post can be hidden while the last press is still on its way" {
  play(() => {
    mo = moderator("mo")
    id = thread_by(joined("ann"), "Slugs", ["Help", "Pills", "Loans"])
    tab = mo.open_tab("/patrol/{id}")
    tab.set_network(:late_request(3s), only: "deciding")
    for number in 2..=3 {
      tab.click("Hide post {number}")
      tab.click("Spam")
      wait(1s)
    }

    wait(10s)
    expect offered_to(mo, id) == ["Help"]
  })
}
