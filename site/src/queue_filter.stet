// The Reported only switch, which the queue, Start patrolling and Next thread all follow.
import ../../src/patrol { QueuedThread }

pub var is_reported_only = false

pub fn listed(threads: [QueuedThread], only_reported: Bool) -> List<QueuedThread> {
  claim if not only_reported { result == threads }
  claim if only_reported {
    is_permutation(result, threads.filter(thread => thread.reported_since is not none))
      and every i in 1..result.size { first_reported(result[i - 1]) <= first_reported(result[i]) }
  }

  if not only_reported { return threads }
  threads.filter(thread => thread.reported_since is not none).sorted_by(first_reported)
}

fn first_reported(thread: QueuedThread) -> Moment {
  thread.reported_since else panic("only reported threads are sorted")
}

pub view ReportedOnlySwitch() {
  <label>
    <input type="checkbox" role="switch" data-never-store="" checked={edit @is_reported_only}/>
    "Reported only"
  </label>
}
