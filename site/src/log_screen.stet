// What each moderator has cleared, hidden and restored.
import fields
import extra/data_table { DataTable }
import widgets/relative_time { RelativeTime }
import ../../src/patrol_log { Entry }
import ./layout { WidePage }
import ./post_parts { post_link }

// An entry, in the words that the table searches and filters by.
data Row { id: Int, at: Moment, moderator: Text, verdict: Text, title: Text }

Row is fields.Fields

fn Row.new(entry: Entry) -> Row {
  verdict = match entry.verdict {
    :cleared => "Checked"
    :hid(reason) => "Hid as {reason.label.lower_ascii()}"
    :restored => "Restored"
  }

  Row { id: entry.id, at: entry.at, moderator: entry.moderator, verdict, title: entry.title }
}

view LogScreen() at "/log" in WidePage {
  live entries = await Server.patrol_log.latest()
  live columns = [
    data_table.column("title", "Thread"),
    data_table.column("posts", "Posts", has_data: false),
    data_table.column("verdict", "Decision", filter: true),
    data_table.column("moderator", "Moderator", filter: true),
    data_table.column("at", "When", searchable: false),
    data_table.actions_column("Undo", width: 96),
  ]
  live table = data_table.table(@entries.map(entry => Row(entry)), row => "{row.id}", @columns)

  <title>"Log · Lantern"</title>
  <hgroup><h1>"Log"</h1><p>"The team's latest decisions. You can undo your own."</p></hgroup>
  <DataTable table={@table} label="Decisions" empty="Nothing has been cleared or hidden yet.">
    view cell(row, field) {
      entry = @entries.first_where(it => it.id == row.id) else return
      match field {
        "posts" => <PostLinks entry={entry}/>
        "verdict" => <span
          class="badge"
          class.success={entry.verdict is :cleared and not entry.is_undone}
          class.danger={entry.verdict is :hid(_) and not entry.is_undone}
        >
          {row.verdict}
        </span>
        "at" => <RelativeTime at={row.at} is_past={true}/>
        "actions" => <UndoButton entry={entry}/>
        else => "{@table.cell_text(row, field)}"
      }
    }
  </DataTable>
}

view PostLinks(entry: Entry) {
  <span class="post-links">
    for number in entry.numbers {
      <a href={post_link(entry.thread_id, number)}>"#{number}"</a>
    }
  </span>
}

view UndoButton(entry: Entry) {
  if entry.is_undone { <span class="muted">"Undone"</span> }
  if entry.may_undo {
    <button
      class="small"
      aria-label="Undo in {entry.title}"
      on.click={await Server.patrol_log.undo(entry.id)}
    >
      "Undo"
    </button>
  }
}
