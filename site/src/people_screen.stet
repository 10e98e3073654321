// The moderators' list of accounts. For anyone else the query is refused, and they get the error
// page.
import editing { Draft }
import fields
import icons { Icon }
import extra/data_table { DataTable }
import widgets/dialog
import widgets/menus { Menu, MenuItem, RadioItem }
import ../../src/account
import ../../src/people { Person }
import ../../src/report { ReportFigures }
import ../../src/roles { Role }
import ../../src/standing { Trust }
import ./layout { Field, WidePage }

// A column can only sort by one field, so `report_order` stands for the number dismissed and then
// the number sent.
data Row { person: Person, report_order: Int? }

Row is fields.Fields

fn rows_of(everyone: [Person]) -> List<Row> {
  most_sent = everyone.filter_map(person => person.reports?.sent).max() else 0
  everyone.map(person => Row {
    person,
    report_order: person.reports.map(it => it.dismissed * (most_sent + 1) + it.sent),
  })
}

view PeopleScreen() at "/people" in WidePage {
  live everyone = await Server.people.list()
  live is_admin = await Server.account.is_admin()
  var renaming_id: Text? = none
  live columns = [
    data_table.column("person.name", "Name"),
    data_table.column("person.email", "Email", cell_class: "email-cell"),
    data_table.column("person.standing", "Standing", filter: true, cell_class: "half-cell"),
    data_table.column(
      "person.cleared_posts",
      "Cleared posts",
      numeric: true,
      cell_class: "half-cell",
    ),
    data_table.column("report_order", "Reports", cell_class: "reports-cell", searchable: false),
    data_table.actions_column("Change"),
  ]
  live table = data_table.table(
    rows_of(@everyone),
    row => row.person.id,
    @columns,
    default_sort: "person.name",
  )

  <title>"People · Lantern"</title>
  <hgroup>
    <h1>"People"</h1>
    <p>
      "A newcomer becomes a regular once five of their posts are cleared, unless you say otherwise."
    </p>
    <p>"Reports of your own posts aren't counted, so that you can't tell who sent them."</p>
  </hgroup>
  <DataTable table={@table} label="People" class="people">
    view cell(row, field) {
      person = row.person
      match field {
        "person.standing" => <StandingCell person={person}/>
        "report_order" => if person.reports is some(figures) {
          <ReportsCell figures={figures}/>
        }
        "actions" => <PersonMenu
          person={person}
          is_admin={@is_admin}
          on.rename={@renaming_id = person.id}
        />
        else => "{@table.cell_text(row, field)}"
      }
    }
  </DataTable>
  <section>
    <h2>"Invite someone"</h2>
    <InviteForm is_admin={@is_admin}/>
  </section>
  for person in @everyone if person.id == @renaming_id {
    <RenameDialog person={person} on.close={@renaming_id = none}/>
  }
}

view StandingCell(person: Person) {
  <span class="row">
    match person.standing {
      :newcomer => <span class="badge hue-3">"Newcomer"</span>
      :regular => <span class="badge">"Regular"</span>
      :moderator => <span class="badge primary">"Moderator"</span>
    }
    if person.role is :admin { <span class="badge">"Admin"</span> }
    if person.role is :member and person.trust is not :automatic {
      <small class="muted">"set by hand"</small>
    }
    if person.is_invited { <span class="badge">"Invited"</span> }
    if person.is_disabled { <span class="badge danger">"Disabled"</span> }
  </span>
}

view ReportsCell(figures: ReportFigures) {
  <span class="report-figures">
    <span>"{figures.sent} sent,"</span>" "
    <span>"{figures.dismissed} dismissed,"</span>" "
    <span>"{figures.upheld} upheld"</span>
  </span>
}

table label_of(trust: Trust) -> Str {
  :automatic       => "Go by cleared posts"
  :always_regular  => "Treat as a regular"
  :always_newcomer => "Treat as a newcomer"
}

view PersonMenu(person: Person, is_admin: Bool, on.rename) {
  if not person.may_change { return }
  <Menu class="ghost icon small" aria-label="Change {person.email}">
    view label() { <Icon name={icons.ellipsis}/> }
    if person.role is :member {
      for trust in Trust.all {
        <RadioItem
          checked={person.trust == trust}
          on.click={Server.people.set_trust(person.id, trust)}
        >
          {label_of(trust)}
        </RadioItem>
      }
      <hr/>
    }
    for role in Role.all if is_admin and role != person.role {
      <MenuItem on.click={Server.people.set_role(person.id, role)}>"Make {role.name}"</MenuItem>
    }
    if person.may_rename { <MenuItem on.click={on.rename()}>"Rename"</MenuItem> }
    <MenuItem on.click={Server.people.set_disabled(person.id, not person.is_disabled)}>
      if person.is_disabled { "Enable account" } else { "Disable account" }
    </MenuItem>
    if person.is_invited {
      <MenuItem on.click={Server.people.withdraw(person.id)}>"Withdraw invitation"</MenuItem>
    }
  </Menu>
}

view RenameDialog(person: Person, on.close) {
  var draft = Draft<account.UserName>.of(person.name)

  <dialog.Dialog aria-label="Rename" on.close={on.close()}>
    <form
      edits={edit @draft}
      key={person.id}
      on.submit={
        await Server.people.rename(person.id, form)
        on.close()
      }
    >
      <hgroup><h2>"Rename"</h2><p>{person.email}</p></hgroup>
      <Field label="New name" value={edit @draft} required autofocus autocomplete="off"/>
      <footer>
        <button class="primary">"Save"</button>
        <button type="button" on.click={on.close()}>"Cancel"</button>
      </footer>
    </form>
  </dialog.Dialog>
}

view InviteForm(is_admin: Bool) {
  <form
    class="card"
    on.submit={
      await Server.people.invite(form)
      form.reset()
    }
  >
    <Field label="Their name" name="name" required autocomplete="off"/>
    <Field label="Their email" name="email" type="email" required autocomplete="off"/>
    <label>
      "Their role"
      <select name="role">
        for role in Role.all.filter(it => is_admin or it is :member) key role {
          <option value={role}>{role.name}</option>
        }
      </select>
    </label>
    if is_admin {
      <p class="muted">"An admin can demote or disable any other admin, including you."</p>
    }
    <button class="primary">"Invite"</button>
  </form>
}
