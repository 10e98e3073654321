// How far behind the patrol is, and has been.
import server/backend { Now, User }
import ./access
import ./state { Backlog, State }

pub data Point { at: Moment, waiting: Int, longest_wait_minutes: Int }

pub type Period = day | week | month

table Period.hours(self) -> Int {
  :day   => 24
  :week  => 7 * 24
  :month => 30 * 24
}

// A point for the end of each hour, oldest first. The last hour isn't over, so its point is now.
export query history(user: User, db: State, now: Now, period: Period) -> List<Point> {
  access.check_moderator(user.role)
  this_hour = now.round_down(1h)
  var points = List<Point>()
  for hours_ago in reverse 1..period.hours() {
    hour = this_hour - 1h * hours_ago
    points.push(Point(db.backlog_after(hour), hour + 1h))
  }

  points.push(Point(db.backlog(), now))
  points
}

fn Point.new(backlog: Backlog, at: Moment) -> Point {
  longest_wait = at - (backlog.oldest_since else at)
  Point {
    at: at.round_down(1m),
    waiting: backlog.waiting,
    longest_wait_minutes: max(0, longest_wait / 1m),  // The clock may have been set back.
  }
}
