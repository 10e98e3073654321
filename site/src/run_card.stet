// One post in a run.
import icons { Icon }
import widgets/relative_time { RelativeTime }
import ../../share/reasons { Reason }
import ../../src/patrol { RunPost, RunReport }
import ./history_dialog { HistoryButton }
import ./member_text/drawing { Changes, PlainText, ReportedWording, WholeWording }
import ./open_run { Freshness, as_seen }
import ./post_parts { Byline, post_link }
import ./presses { HideMenu }
import ./viewport { wording_id }

// The words and reports come from `post`, which holds still. What the team has done with them comes
// from `latest`, which is none if the post isn't in the run that the server would give now.
pub view RunCard(
  thread_id: Int,
  post: RunPost,
  latest: RunPost?,
  freshness: Freshness,
  is_ticked: Bool,
  on.tick: Bool,
  on.hide: Reason,
) {
  <article
    class="card post"
    class.is-waiting={freshness is :current and is_ticked}
    class.is-stale={freshness is not :current}
  >
    <header>
      <input
        type="checkbox"
        aria-label="Include post {post.number}"
        data-never-store=""
        checked={freshness is :current and is_ticked}
        disabled={freshness is not :current}
        on.change={on.tick(checked)}
      />
      <Byline author={post.author} standing={post.standing} posted_at={post.posted_at}/>
      <a class="post-number" href={post_link(thread_id, post.number)}>"#{post.number}"</a>
    </header>
    compared = if freshness is :current { latest?.cleared_wording } else { post.cleared_wording }
    <div class="wording" id={wording_id(as_seen(post))}>
      if compared is some(cleared) {
        <Changes before={cleared} after={post.wording}/>
      } else {
        <WholeWording wording={post.wording}/>
      }
      for report in post.reports key (report.seen.revision, report.seen.reporter_id) {
        <ReportNotice report={report}/>
      }
      if post.open_reports > post.reports.size {
        <small class="muted more-reports">
          "These are the oldest of {post.open_reports} reports. Clear leaves the rest open."
        </small>
      }
    </div>
    <footer>
      if remark_on(latest, freshness) is some(remark) {
        <small class="muted remark">{remark}</small>
      }
      if post.revision > 1 {
        <HistoryButton thread_id={thread_id} number={post.number} revision={post.revision}/>
      }
      <HideMenu
        text="Hide"
        class="ghost small"
        aria-label="Hide post {post.number}"
        on.pick={on.hide(value)}
      />
    </footer>
  </article>
}

view ReportNotice(report: RunReport) {
  <div class="report">
    <div class="row">
      <span class="badge danger"><Icon name={icons.flag}/>{report.reason.label}</span>
      <span class="reporter">"Reported by " <bdi>{report.reporter}</bdi></span>
      <small class="muted"><RelativeTime at={report.at} is_past={true}/></small>
    </div>
    if report.note is some(note) { <PlainText class="note" text={note}/> }
    if report.replaced_wording is some(wording) {
      <small class="muted">"The wording reported, which has since been replaced:"</small>
      <ReportedWording wording={wording}/>
    }
  </div>
}

fn remark_on(latest: RunPost?, freshness: Freshness) -> Text? {
  if freshness is :edited {
    return "Edited since you opened it, so your press leaves it out."
  }

  if freshness is :dealt_with { return "Dealt with since you opened it." }
  if freshness is :returned { return "Back on the patrol, but your press leaves it out." }

  post = try latest
  if post.checked_by.size >= post.checks_needed {
    return "Cleared already, so only its reports wait."
  }

  if not post.takes_my_check {
    return "You've checked this, and it still needs a second moderator."
  }

  if post.checked_by.first() is some(name) {
    return "{name} has checked this. Your check clears it."
  }

  if post.checks_needed > 1 { return "Needs two moderators. Yours is the first check." }
  if post.cleared_wording is not none { return "Edited since it was cleared." }

  none
}
