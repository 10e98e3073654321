import calls { Edit }
import server/access_test { Customer }
import server/scenarios { anonymous }
import server/two_worlds
import ./account { joined, signed_in }
import ./cast {
  clear_by, clearing_by, hiding_of, moderator, name_change, regular, reply_by, report_of, rewording,
  seen_by, thread_by,
}
import ./deciding
import ./decision { SeenPost }
import ./main { play }
import ./people { invited }
import ./posting
import ./reporting
import ./threads
import ./wording { Wording }

// This fails if a user can see or change what's another's, or use what's only for staff. It finds
// each export by itself, so only what the forum is meant to share is listed.
test "each route keeps users apart" with scenarios {
  set_time_limit(5m)
  access_test.run(play, set_up_users, [
    :shared("/_calls/account/join"),
    :shared("/_calls/reset/*"),
    :shared("/_calls/forum/list"),
    :shared("/_calls/threads/read"),
    :shared("/_calls/posting/start_thread"),
    :shared("/_calls/posting/reply"),
    :shared("/_calls/reporting/file"),
  ])
}

// The test above lets a `:shared` route send anything. This one plays a scene twice, changing only
// a secret, and fails if any route then sends an outsider something different.
test "only moderators can tell what a member's email address is" with scenarios {
  set_time_limit(5m)
  two_worlds.run(play, worlds => {
    (admin, (bo, _)) = (signed_in("admin"), invited("bo"))
    _ = worlds.secretly_either(
      owner: admin,
      outsiders: [bo, anonymous()],
      () => admin.post_call(Server.people.invite("Ann", "ann@example.com", :member)),
      () => admin.post_call(Server.people.invite("Ann", "amy@example.com", :member)),
    )
  })
}

test "other members can't tell what a hidden thread said" with scenarios {
  set_time_limit(5m)
  two_worlds.run(play, worlds => {
    (admin, ann, (bo, _)) = (signed_in("admin"), joined("ann"), invited("bo"))
    _ = worlds.secretly_either(
      owner: ann,
      outsiders: [bo, anonymous()],
      () => ann.post_call(Server.posting.start_thread("Pills", "Cheap pills")),
      () => ann.post_call(Server.posting.start_thread("Loans", "Easy loans for all")),
    )
    _ = admin.send(hiding_of(1, 1))
  })
}

test "other members can't tell what a hidden reply said" with scenarios {
  set_time_limit(5m)
  two_worlds.run(play, worlds => {
    (admin, ann, (bo, _)) = (signed_in("admin"), joined("ann"), invited("bo"))
    id = thread_by(bo, "Slugs", ["Help"])  // Starting the thread gives Bo no say over its replies.
    _ = worlds.secretly_either(
      owner: ann,
      outsiders: [copy bo, anonymous()],
      () => ann.post_call(Server.posting.reply(id, "Pills")),
      () => ann.post_call(Server.posting.reply(id, "Easy loans for all")),
    )
    _ = admin.send(hiding_of(id, 2))

    // An edit says what it replaces, so its refusal could confirm a guess.
    _ = bo.post_call(rewording(id, 2, "Pills", "Pills"))
  })
}

test "other members can't tell what a post or its title said before an edit" with scenarios {
  set_time_limit(5m)
  two_worlds.run(play, worlds => {
    (admin, ann, (bo, _)) = (signed_in("admin"), moderator("ann"), invited("bo"))
    _ = worlds.secretly_either(
      owner: ann,
      outsiders: [bo, anonymous()],
      () => ann.post_call(Server.posting.start_thread("Phone", "Ring 555 0100")),
      () => ann.post_call(Server.posting.start_thread("Address", "Come to 12 Elm Row")),
    )
    clear_by(admin, 1)  // so that the patrol compares the edit with it
    first = ann.send(Server.threads.history(1, 1))[0].wording
    change = Edit.of(first, Wording { title: "Seeds", body: "Ask me on Sunday" })
    _ = ann.send(Server.posting.reword(1, 1, change))
  })
}

test "members can't tell what has been checked, even of their own posts" with scenarios {
  set_time_limit(5m)
  two_worlds.run(play, worlds => {
    (admin, ann, (bo, bo_id)) = (signed_in("admin"), joined("ann"), invited("bo"))
    admin.send(Server.people.set_trust(bo_id, :always_regular))
    id = thread_by(bo, "Slugs", ["Help", "Beer?"])
    reply_by(ann, id, "Wool?")

    // This clears Bo's posts, and gives Ann's the first of its two checks.
    clearing = Server.deciding.clear(id, seen_by(admin, id))
    _ = worlds.secretly(
      owner: admin,
      outsiders: [copy ann, copy bo],
      () => admin.post_call(clearing),
    )

    // Nor may it show in what happens afterward.
    ann.send(report_of(id, 1))
    _ = bo.send(rewording(id, 2, "Beer?", "Salt?"))
    reply_by(ann, id, "Pills")
    _ = admin.send(hiding_of(id, 4))
  })
}

test "members can't tell whether anyone is a regular, even themselves" with scenarios {
  set_time_limit(5m)
  is_by_hand = each(true, false)
  two_worlds.run(play, worlds => {
    (admin, mo, (ann, ann_id), bo) =
      (signed_in("admin"), moderator("mo"), invited("ann"), joined("bo"))
    id = thread_by(ann, "Counting", ["1", "2", "3", "4", "5"])
    clear_by(mo, id)
    promoting = if is_by_hand {
      admin.new_call(Server.people.set_trust(ann_id, :always_regular))
    } else {
      admin.new_call(Server.deciding.clear(id, seen_by(admin, id)))
    }

    _ = worlds.secretly(owner: admin, outsiders: [copy ann, bo], () => promoting.send())
    _ = ann.send(rewording(id, 2, "2", "Two"))
    reply_by(ann, id, "6")
  })
}

test "members can't tell what someone was called before they were renamed" with scenarios {
  set_time_limit(5m)
  two_worlds.run(play, worlds => {
    (admin, (ann, ann_id), bo) = (signed_in("admin"), invited("ann"), joined("bo"))
    _ = worlds.secretly_either(
      owner: admin,
      outsiders: [bo],
      () => admin.post_call(name_change(ann_id, "ann", "Buy pills")),
      () => admin.post_call(name_change(ann_id, "ann", "Easy loans for all")),
    )
    _ = thread_by(ann, "Slugs", ["Help", "Beer?"])
    _ = admin.send(name_change(ann_id, ann.send(Server.account.my_name()), "Removed"))
  })
}

test "no member can tell that someone else has reported a post, even its author" with scenarios {
  set_time_limit(5m)
  two_worlds.run(play, worlds => {
    (mo, ann, reg, sue) = (moderator("mo"), joined("ann"), regular("reg"), joined("sue"))
    id = thread_by(reg, "Slugs", ["Help", "You idiot"])
    clear_by(mo, id)
    _ = worlds.secretly(
      owner: mo,
      outsiders: [copy reg, copy sue],
      () => ann.post_call(report_of(id, 2, note: "He means me")),
    )
    sue.send(report_of(id, 2))
    _ = reg.send(rewording(id, 2, "You idiot", "Well said"))
  })
}

test "a moderator can't tell who reported their post, why, or with what note" with scenarios {
  set_time_limit(5m)
  is_dismissed = each(false, true)
  two_worlds.run(play, worlds => {
    (mo, pat, ann, sue) = (moderator("mo"), moderator("pat"), joined("ann"), joined("sue"))
    id = thread_by(mo, "Rules", ["Be kind."])
    reply_by(sue, id, "Agreed")  // so that Mo has a run there
    clear_by(pat, id)
    seen = SeenPost { number: 1, revision: 1 }
    _ = worlds.secretly_either(
      owner: pat,
      outsiders: [copy mo],
      () => ann.post_call(Server.reporting.file(id, seen, :abuse, "He isn't")),
      () => sue.post_call(Server.reporting.file(id, seen, :spam, none)),
    )
    if is_dismissed { clear_by(pat, id) }

    // The test can't make up this call by itself.
    mo.send(Server.people.invite("Cy", "cy@example.com", :member))
    for person in mo.send(Server.people.list()) {
      if person.is_invited { mo.send(Server.people.withdraw(person.id)) }
    }
  })
}

test "a reporter can't tell whether their report has been dismissed" with scenarios {
  set_time_limit(5m)
  two_worlds.run(play, worlds => {
    (mo, pat, ann) = (moderator("mo"), moderator("pat"), joined("ann"))
    id = thread_by(mo, "Rules", ["Be kind."])
    clear_by(pat, id)
    ann.send(report_of(id, 1))
    clearing = clearing_by(pat, id)
    _ = worlds.secretly(owner: pat, outsiders: [copy ann], () => pat.post_call(clearing))
    ann.send(report_of(id, 1))
  })
}

const only_for_moderators = ["backlog", "deciding", "patrol", "patrol_log", "people", "presence"]

// List what a lower role may use after `except`, so that a route that's added later is refused too.
const only_for_admins = """
  /_calls/people/* except /_calls/people/list /_calls/people/invite /_calls/people/withdraw
  /_calls/people/set_disabled /_calls/people/set_trust /_calls/people/team_size
  /_calls/people/rename
  """

// This is called for each of two users, on one server. If the test can't make an export work, it
// prints a line to add here, and a release waits for that.
fn set_up_users(name: Str) -> Customer {
  (user, signed_out, admin) = (joined(name), joined("old-{name}"), signed_in("admin"))
  expect signed_out.post("/_calls/sign_out", "").status() == 204
  ((clerk, _), (leaver, leaver_id)) =
    (invited("clerk-{name}", :moderator), invited("left-{name}", :moderator))
  thread_id = user.send(Server.posting.start_thread("Plot of {name}", "Hello from {name}"))
  opening = Wording { title: "Plot of {name}", body: "Hello from {name}" }
  change = Edit.of(opening, Wording { ..opening, body: "Good day from {name}" })
  _ = user.send(Server.posting.reword(thread_id, 1, change))
  Customer {
    people: [user],
    staff: [copy admin, copy clerk],  // They may see every user's data.
    staff_only: only_for_moderators.map(file => "/_calls/{file}/*"),
    refused: [(signed_out, "/_calls/account/my_name"), (clerk, only_for_admins)],
    leavers: [(leaver, admin.new_call(Server.people.set_disabled(leaver_id, true)))],
  }
}
