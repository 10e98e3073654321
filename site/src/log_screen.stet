// What each moderator has cleared, hidden and restored, and set for other people.
import fields
import extra/data_table { DataTable }
import widgets/relative_time { RelativeTime }
import ../../src/patrol_log { AccountEntry, Entry }
import ../../src/standing { Trust }
import ./counts { reports_text }
import ./layout { WidePage }
import ./post_parts { post_link }

// An entry, in the words that the table searches and filters by.
data Row {
  id: Text,
  at: Moment,
  moderator: Text,
  verdict: Text,
  subject: Text,
  details: Text = "",
  press_id: Int? = none,
}

Row is fields.Fields

fn press_row(entry: Entry) -> Row {
  verdict = match entry.verdict {
    :cleared => if entry.covered > 0 { "Checked" } else { "Dismissed" }
    :hid(reason) => "Hid as {reason.label.lower_ascii()}"
    :restored => "Restored"
  }

  Row {
    id: "press-{entry.id}",
    at: entry.at,
    moderator: entry.moderator,
    verdict,
    subject: entry.title,
    details: if entry.dismissed > 0 { "{reports_text(entry.dismissed)} dismissed" } else { "" },
    press_id: entry.id,
  }
}

fn account_row(entry: AccountEntry) -> Row {
  (verdict, details) = match entry.setting {
    :standing(trust) => ("Set standing", "To {word_for(trust)}")
    :name(name) => ("Renamed", "From “{entry.old_name}” to “{name}”")
  }

  Row {
    id: "account-{entry.id}",
    at: entry.at,
    moderator: entry.moderator,
    verdict,
    subject: entry.member,
    details,
  }
}

table word_for(trust: Trust) -> Str {
  :automatic       => "automatic"
  :always_regular  => "regular"
  :always_newcomer => "newcomer"
}

view LogScreen() at "/log" in WidePage {
  live entries = await Server.patrol_log.latest()
  live changes = await Server.patrol_log.account_changes()
  live rows = (@entries.map(press_row) + @changes.map(account_row)).sorted_by(row => -row.at.ms())
  live columns = [
    data_table.column("subject", "Thread or person"),
    data_table.column("details", "Details", sortable: false),
    data_table.column("verdict", "Decision", filter: true),
    data_table.column("moderator", "Moderator", filter: true),
    data_table.column("at", "When", searchable: false),
    data_table.actions_column("Undo", width: 96),
  ]
  live table = data_table.table(@rows, row => row.id, @columns)

  <title>"Log · Lantern"</title>
  <hgroup>
    <h1>"Log"</h1><p>"The team's latest decisions. You can undo your own on posts."</p>
  </hgroup>
  <DataTable table={@table} label="Decisions" empty="Nothing has been cleared or hidden yet.">
    view cell(row, field) {
      entry = copy @entries.first_where(it => it.id == row.press_id)
      match field {
        "details" if entry is some(press) => {
          <PostLinks entry={press}/>
          {row.details}
        }
        "verdict" => <span
          class="badge"
          class.success={entry is some(press) and press.verdict is :cleared and not press.is_undone}
          class.danger={entry is some(press) and press.verdict is :hid(_) and not press.is_undone}
        >
          {row.verdict}
        </span>
        "at" => <RelativeTime at={row.at} is_past={true}/>
        "actions" => if entry is some(press) { <UndoButton entry={press}/> }
        else => "{@table.cell_text(row, field)}"
      }
    }
  </DataTable>
}

view PostLinks(entry: Entry) {
  <span class="post-links">
    for number in entry.numbers {
      <a href={post_link(entry.thread_id, number)}>"#{number}"</a>
    }
  </span>
}

view UndoButton(entry: Entry) {
  if entry.is_undone { <span class="muted">"Undone"</span> }
  if entry.may_undo {
    <button
      class="small"
      aria-label="Undo in {entry.title}"
      on.click={await Server.patrol_log.undo(entry.id)}
    >
      "Undo"
    </button>
  }
}
