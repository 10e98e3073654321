import test_tabs { css }
import server/scenarios { wait }
import ../site/src/viewport { Viewport }
import ./account { joined }
import ./cast { TallWindow, moderator, thread_by }
import ./main { play }

with scenarios, test_tabs, Viewport = TallWindow {}

test "a second moderator starts past the thread that the first is reading, until they've gone" {
  play(() => {
    ann = joined("ann")
    for title in ["Slugs", "Seeds", "Sheds"] { _ = thread_by(ann, title, ["Help"]) }
    (mo, pat) = (moderator("mo").open_tab("/patrol"), moderator("pat").open_tab("/patrol"))
    mo.click("Start patrolling")
    wait(3m)
    expect pat.texts(css(".queued-title")) == ["Slugs", "Seeds", "Sheds"]
    expect pat.texts(css("[href='/patrol/1'] .readers")) == ["mo is reading"]
    expect pat.attribute("Start patrolling", "href") == "/patrol/2"
    expect mo.count(css(".readers")) == 0

    mo.close()
    wait(80s)
    expect pat.attribute("Start patrolling", "href") == "/patrol/1"
  })
}
