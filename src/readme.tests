// The example in README.md, step by step in one tab.
import test_tabs { css, open_tab }
import server/scenarios { checkpoint }
import ../site/src/viewport { Viewport }
import ./account { join_by_form, mailed_code, sign_in_by_form }
import ./cast { TallWindow, press }
import ./main { play }

with scenarios, test_tabs, Viewport = TallWindow {}

test "a newcomer joins an empty forum and posts, and two moderators clear the post" {
  play(() => {
    tab = open_tab("/")
    join_by_form(tab, "Ann")
    tab.click("New thread")
    tab.type("Title", "Hello")
    tab.type("Your post", "I'm new here.")
    for label in ["Start thread", "Sign out"] { press(tab, label) }

    sign_in_by_form(tab, "admin", "a-password")
    since = checkpoint()
    tab.click("People")
    tab.type("Their name", "Pat")
    tab.type("Their email", "pat@example.com")
    tab.type("Their role", "moderator")
    patrol = css("nav [href='/patrol']")
    for label in ["Invite", patrol, "Start patrolling", "Clear 1 post"] { press(tab, label) }
    expect tab.is_visible("Checked 1 post. A second moderator has to see it.")
    press(tab, "Sign out")

    tab.visit("/reset#{mailed_code("pat", since)}")
    tab.type("Password", "a-password")
    for label in ["Set password", "Sign in with it"] { press(tab, label) }
    sign_in_by_form(tab, "pat", "a-password")
    for label in [patrol, "Start patrolling"] { press(tab, label) }
    expect tab.is_visible("Admin has checked this. Your check clears it.")
    press(tab, "Clear 1 post")
    expect tab.is_visible("Every post has been looked at.")
  })
}
