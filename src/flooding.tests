// One member mustn't be able to stop the patrol, or the forum, by what they write.
import test_tabs { css }
import server/scenarios
import ./account { joined }
import ./cast { moderator, thread_by }
import ./main { play }

with scenarios

test "a post of thousands of short quotes doesn't swamp the patrol" with test_tabs {
  play(() => {
    id = thread_by(joined("ann"), "Slugs", ["a\n>b\n".repeat(2_000)])
    expect moderator("mo").open_tab("/patrol/{id}").count(css(".post *")) < 2_000
  })
}
