import test_tabs { css }
import server/scenarios
import ../site/src/viewport { Viewport }
import ./account { joined }
import ./cast { TallWindow, moderator, thread_by }
import ./main { play }

with scenarios, test_tabs, Viewport = TallWindow {}

test "an address that could be read as another is drawn whole, and no part of it is a link" {
  play(() => {
    (false_ones, true_ones) = (
      "https://b\u{430}nk.example/login https://bank.example\u{2215}login\u{2215}.evil.example/",
      ["https://example.com:8443/page", "https://de.wikipedia.org/wiki/Gemüse"],
    )
    body = "{false_ones} {true_ones.join(" ")}"
    id = thread_by(joined("ann"), "Banks", [body])
    tab = moderator("mo").open_tab(each("/threads/{id}", "/patrol/{id}"))
    expect tab.texts(css(".post-body")) == [copy body]
    expect tab.texts(css(".post-body a")) == true_ones.map(it => Text(it))
  })
}
