import test_tabs { BrowserTab, css }
import server/scenarios { kill, start, wait }
import ./account { joined, signed_in }
import ./cast { clear_by, moderator, thread_by }
import ./main { play }

with scenarios, test_tabs

// The heights of a chart's last five bars, as percentages of its scale.
fn last_bars(tab: BrowserTab, chart: Str) -> List<Text> {
  [5, 4, 3, 2, 1].map(place => {
    height = tab.attribute(css("{chart} g:nth-last-child({place}) .bar"), "height")
    (height?.to_float() else panic("no such bar")).to_fixed(0)
  })
}

test "the charts follow the backlog through quiet hours, a clearing and a restart" {
  play(() => {
    // Three posts come at 9:00 and one at 10:30. The three are cleared at 11:30, and it's now
    // 12:30.
    (mo, pat) = (moderator("mo"), moderator("pat"))
    slugs = thread_by(pat, "Slugs", ["Help", "Beer?", "Wool?"])
    wait(90m)
    seeds = thread_by(pat, "Seeds", ["Swap?"])
    wait(1h)
    clear_by(mo, slugs)
    kill()
    start([])
    wait(1h)

    tab = mo.open_tab("/patrol")
    expect tab.texts(css(".stats dt, figcaption")).count(name => name == "Waiting posts") == 2
    expect tab.texts(css(".stats dd")) == ["1", "2h 0m", "2h 0m"]
    expect tab.texts(css(".count-chart .ticks span")) == ["4", "2", "0"]
    expect last_bars(tab, ".count-chart") == ["0", "75", "100", "25", "25"]

    // A scene starts a moment after 9:00, so the waits were 0, 59, 119, 89 and 120 minutes.
    expect tab.texts(css(".wait-chart .ticks span")) == ["2h", "1h", "0"]
    expect last_bars(tab, ".wait-chart") == ["0", "49", "99", "74", "100"]

    clear_by(mo, seeds)
    wait(3s)
    expect tab.texts(css(".stats dd")) == ["0", "0m", "1h 59m"]
  })
}

test "a post that's older than the chart counts in every hour of it" {
  play(() => {
    mo = moderator("mo")
    _ = thread_by(joined("ann"), "Hello", ["I'm new."])
    wait(50h)
    tab = mo.open_tab("/patrol")
    expect tab.texts(css(".stats dd")) == ["1", "2d 2h", "2d 2h"]
    expect tab.count(css(".count-chart g[data-tip^='1 waiting']")) == 24
    tab.click("7 days")
    expect tab.count(css(".count-chart g[data-tip^='1 waiting']")) == 51
    expect tab.count(css(".count-chart g[data-tip^='0 waiting']")) == 117
  })
}

test "a lone moderator is told that the patrol needs two" {
  play(() => {
    tab = signed_in("admin").open_tab("/patrol")
    expect tab.texts(css(".stats dd")) == ["0", "0m", "0m"]
    expect tab.has_text(css("main"), "You're the only moderator.")
    _ = moderator("mo")
    tab.reload()
    expect not tab.has_text(css("main"), "You're the only moderator.")
  })
}

test "an earlier hour's figures can be read without a mouse" {
  play(() => {
    (mo, ann) = (moderator("mo"), joined("ann"))
    _ = thread_by(ann, "Slugs", ["Help", "Beer?"])
    wait(90m)
    _ = thread_by(ann, "Seeds", ["Swap?"])
    tab = mo.open_tab("/patrol")
    tab.press_in("Look at an hour", "left")
    expect tab.texts(css("output")) == ["Mar 1, 2027, 10:00 AM · 2 waiting, oldest 59m"]
  })
}

test "the keyboard reaches what each bar's tooltip says, in any period" {
  set_time_limit(5m)
  play(() => {
    ann = joined("ann")
    for title in ["Slugs", "Seeds", "Sheds"] {
      _ = thread_by(ann, title, ["Help"])
      wait(7h)
    }

    tab = moderator("mo").open_tab("/patrol?period=week")
    tab.click(each("24 hours", "7 days", "30 days"))
    for place in 1..=24 {
      tip = tab.attribute(css(".count-chart g:nth-last-child({place})"), "data-tip") else ""
      wait_tip = tab.attribute(css(".wait-chart g:nth-last-child({place})"), "data-tip") else ""
      ((count, time), (waited, _)) = (tip.cut_text(" · "), wait_tip.cut_text(" · "))
      expect tab.has_text(css("output"), "{time else "?"} · {count}, oldest {waited}")
      tab.press_in("Look at an hour", "left")
    }
  })
}
