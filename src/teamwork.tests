// What a moderator's open run does while their teammates work on the same posts.
import test_tabs { css }
import server/scenarios { wait }
import ./cast { hiding_of, moderator, offered_to, thread_by }
import ./main { play }
import ./patrol_log

with scenarios, test_tabs

test "a post that was shown as dealt with doesn't slip back into the press" {
  play(() => {
    (mo, pat) = (moderator("mo"), moderator("pat"))
    id = thread_by(moderator("quin"), "Slugs", ["Help", "Pills"])
    tab = mo.open_tab("/patrol/{id}")
    _ = pat.send(hiding_of(id, 2))
    wait(2s)
    expect tab.texts(css(".is-stale .post-body")) == ["Pills"]

    pat.send(Server.patrol_log.undo(1))
    wait(300ms)
    tab.press("c")
    expect offered_to(mo, id) == ["Pills"]
  })
}
