// What a moderator has unticked in a thread's runs, which outlasts Back, Forward and a reload.
//
// The tab's history may have several openings of one run, and each began with every post ticked.
// So the tab keeps all the clicks in order, and a run's address says how many came before it.
import json { Json }
import router { Arrival }
import storage

pub data Click { number: Int, is_ticked: Bool }
pub data KeptTicks { clicks: List<Click> = [] }

Click is Json
KeptTicks is Json

// `since` is that number as the address has it, and `on.address` says what the address should have.
// `on.other_ticks` runs when the address has moved to an opening with other ticks.
pub helper kept_ticks(thread_id: Int, since: Size?, on.address: Size?, on.other_ticks) {
  live kept = storage.slot("ticks/{thread_id}", KeptTicks {}, area: :session)
  live start = @kept.value.start(since, router.arrival)

  // Those since this opening. They're a copy, so that the run keeps them if the storage is erased.
  var clicks: List<Click> = @kept.value.clicks[@start..]
  pub live unticked = unticked_by(@clicks)

  pub fn tick(number: Int, is_ticked: Bool) {
    click = Click { number, is_ticked }
    on.address(@start)
    @clicks.push(click)
    @kept.change(it => it.clicks.push(click))
  }

  // The screen stays when only `since` changes, as at a click on its own row in the queue.
  task follow_address {
    restart on since

    was_unticked = @unticked
    @clicks = @kept.value.clicks[@start..]
    if @unticked != was_unticked { on.other_ticks() }
    on.address(if @kept.value.clicks.is_empty() { none } else { @start })
  }
}

// How many clicks came before this opening. Its address leaves that out if there hadn't been any,
// and may have come from another tab.
fn KeptTicks.start(self, in_address: Size?, arrival: Arrival) -> Size {
  if in_address is some(start) { return min(start, @clicks.size) }
  if arrival is :back_forward { 0 } else { @clicks.size }
}

// The numbers of the posts that these clicks leave unticked.
fn unticked_by(clicks: [Click]) -> Set<Int> {
  var unticked = Set<Int>()
  for click in clicks {
    if click.is_ticked {
      _ = unticked.swap_remove(click.number)
    } else {
      _ = unticked.add(click.number)
    }
  }

  unticked
}
