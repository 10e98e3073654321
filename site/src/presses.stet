// Sends a moderator's press, and tells them what came of it.
import icons { Icon }
import widgets/dialog
import widgets/menus { Menu, MenuItem }
import widgets/toasts
import ../../share/reasons { Reason }
import ../../src/deciding { Outcome }
import ../../src/decision { SeenPost }
import ../../src/patrol_log
import ./counts { posts_text, reports_text }
import ./open_run { OpenRun, as_seen, reports_under }

// This takes the run itself and not a list of wordings, so that a caller can't name others.
pub fn clear(shown: OpenRun, due: List<SeenPost>) {
  named = shown.named(due)
  outcome = await Server.deciding.clear(shown.thread_id, named.map(as_seen), reports_under(named))
  show_outcome(if outcome.still_waiting > 0 { "Checked" } else { "Cleared" }, outcome)
}

pub fn hide(thread_id: Int, run: List<SeenPost>, reason: Reason) {
  outcome = await Server.deciding.hide(thread_id, run, reason)
  show_outcome("Hid", outcome)
  if not outcome.edited.is_empty() {
    @offers.push(Offer { thread_id, edited: outcome.edited, reason })
  }
}

// A question or a toast that may lead to a save waits in a task. In an action, the page would take
// it for a change that hasn't been saved, and warn anyone who left.

data Offer { thread_id: Int, edited: List<SeenPost>, reason: Reason }

var offers: List<Offer> = []

task offer_to_hide_anyway {
  run while not @offers.is_empty()

  while @offers.first() is some(offer) {
    is_wanted = await dialog.confirm(
      "Hide {offer.edited.size.with_noun("edited post", "edited posts")} anyway?",
      detail: "The wording has changed since you read it.",
      accept: "Hide anyway",
      decline: "Read it first",
      is_destructive: true,
    )
    if is_wanted { hide_anyway(offer) }
    _ = @offers.remove(0)
  }
}

action hide_anyway(offer: Offer) {
  overlap if running

  show_outcome("Hid", await Server.deciding.hide(offer.thread_id, offer.edited, offer.reason, true))
}

// Only the latest press has a toast. The log can undo the earlier ones.
var undoable: (Int, Text)? = none

fn show_outcome(verb: Str, outcome: Outcome) {
  text = summary(verb, outcome)
  @undoable = outcome.decision_id.map(id => (id, copy text))
  if @undoable is none { toasts.show(text) }
}

task offer_undo {
  restart on @undoable

  (id, text) = @undoable else return
  if await toasts.show_with_button(text, "Undo") { undo(id) }
}

action undo(id: Int) {
  overlap if running

  await Server.patrol_log.undo(id)
}

fn summary(verb: Str, outcome: Outcome) -> Text {
  var sentences = List<Text>()
  if not outcome.covered.is_empty() { sentences.push("{verb} {posts_text(outcome.covered.size)}.") }
  if outcome.still_waiting > 0 {
    which = if outcome.covered.size == 1 { "it" } else { "{outcome.still_waiting} of them" }
    sentences.push("A second moderator has to see {which}.")
  }

  if not outcome.dismissed.is_empty() {
    sentences.push("Dismissed {reports_text(outcome.dismissed.size)}.")
  }

  if not outcome.edited.is_empty() {
    sentences.push("Left out {posts_text(outcome.edited.size)} that had just been edited.")
  }

  if outcome.already_done > 0 {
    sentences.push("{posts_text(outcome.already_done)} had been dealt with already.")
  }

  sentences.join(" ")
}

pub view HideMenu(text: Str, on.pick: Reason, ...Menu) {
  <Menu popup_label="Why hide it?" ...>
    view label() { <Icon name={icons.eye_off}/>{text} }
    for reason in Reason.all {
      <MenuItem on.click={on.pick(reason)}>{reason.label}</MenuItem>
    }
  </Menu>
}
