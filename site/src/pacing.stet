// Holds a run's presses back for a moment, after it's drawn or a press has scrolled it. Otherwise
// the second half of a double click would decide on what the first had only just brought into view.
import ../../src/decision { SeenPost }
import ./viewport { Viewport, wording_id }

const settling_time = 700ms

pub helper pacing() {
  pub var has_settled = false
  pub live is_paging = page_toward.running

  task settle {
    @has_settled = false
    await sleep(settling_time)
    @has_settled = true
  }

  pub fn settle_again() { settle.restart() }

  pub action page_toward(seen: SeenPost) {
    restart if running

    Viewport.scroll_toward(wording_id(seen))
    await sleep(settling_time)
  }
}
