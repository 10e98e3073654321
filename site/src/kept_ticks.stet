// What a moderator has unticked in a thread's runs, which outlasts Back, Forward and a reload.
//
// The tab's history may have several openings of one run, and each began with every post ticked.
// So the tab keeps all the clicks in order, and a run's address says how many came before it.
import json { Json }
import router { Arrival }

pub data Click { number: Int, is_ticked: Bool }
pub data KeptTicks { clicks: List<Click> = [] }

Click is Json
KeptTicks is Json

// How many clicks came before this opening. Its address leaves that out if there hadn't been any,
// and may have come from another tab.
pub fn KeptTicks.start(self, in_address: Size?, arrival: Arrival) -> Size {
  if in_address is some(start) { return min(start, @clicks.size) }
  if arrival is :back_forward { 0 } else { @clicks.size }
}

pub fn KeptTicks.unticked_since(self, start: Size) -> Set<Int> {
  var unticked = Set<Int>()
  for click in @clicks[start..] {
    if click.is_ticked {
      _ = unticked.swap_remove(click.number)
    } else {
      _ = unticked.add(click.number)
    }
  }

  unticked
}
