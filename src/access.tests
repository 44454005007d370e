import calls { Edit, Seen }
import server/access_test { Customer }
import server/scenarios { TestClient, anonymous }
import server/two_worlds
import ../share/week { Entries, Note }
import ./account { joined, signed_in }
import ./agreements
import ./balances
import ./main { play }
import ./office { Colleague, colleague, day, entries_of, from_blank, full_time, lea_and_ann }
import ./people { invited }
import ./reviews
import ./weeks

// This fails if a user can see or change what's another's, or use what's only for staff. It finds
// each export by itself.
test "each route keeps users apart" with scenarios {
  set_time_limit(5m)
  access_test.run(play, set_up_users, [
    :shared("/_calls/account/join"),
    :shared("/_calls/reset/*"),
  ])
}

// The test above lets a `:shared` route send anything. This one plays a scene twice, changing only
// a secret, and fails if any route then sends an outsider something different.
test "only leads can tell what an employee's email address is" with scenarios {
  set_time_limit(5m)
  two_worlds.run(play, worlds => {
    (admin, lea) = (signed_in("admin"), colleague("Lea", :lead))
    bo = lea.hire("Bo")
    _ = worlds.secretly_either(
      owner: admin,
      outsiders: [copy bo.client, anonymous()],
      () => admin.post_call(Server.people.invite("Ann", "ann@example.com", :employee)),
      () => admin.post_call(Server.people.invite("Ann", "amy@example.com", :employee)),
    )

    // Her address is the secret, so `id_of` can't find her by it.
    ann_id = copy (admin.send(Server.people.list()).last() else panic("she's listed")).id
    lea.client.send(Server.agreements.set_up(ann_id, full_time(lea.id)))
    for outsider in [copy bo.client, anonymous()] { try_each_write(outsider, lea, ann_id) }
    go_through_own_week(bo)
  })
}

test "nothing that a teammate or another lead reads or does tells them someone's hours"
    with scenarios {
  set_time_limit(5m)
  two_worlds.run(play, worlds => {
    (lea, ann) = lea_and_ann()
    bo = lea.hire("Bo")
    outsiders = [copy bo.client, copy colleague("Max", :lead).client, anonymous()]
    (monday, change) = (day("2027-02-01"), from_blank(entries_of("9 off 8 8 8")))
    _ = worlds.secretly(
      owner: ann.client,
      outsiders: outsiders,
      () => ann.client.post_call(Server.weeks.save(monday, change, :hand_in)),
    )

    for outsider in outsiders { try_each_write(outsider, lea, ann.id) }
    go_through_own_week(bo)
  })
}

test "nothing that a teammate or another lead reads tells them someone's plans" with scenarios {
  set_time_limit(5m)
  two_worlds.run(play, worlds => {
    (lea, ann) = lea_and_ann()
    bo = lea.hire("Bo")
    outsiders = [copy bo.client, copy colleague("Max", :lead).client, anonymous()]
    (monday, change) = (day("2027-03-01"), from_blank(entries_of("_ _ _ _ _@0 _@2")))
    _ = worlds.secretly(
      owner: ann.client,
      outsiders: outsiders,
      () => ann.client.post_call(Server.weeks.save(monday, change, :keep)),
    )

    for outsider in outsiders {
      _ = outsider.post_call(Server.weeks.show(ann.id, monday))
      try_each_write(outsider, lea, ann.id)
    }

    go_through_own_week(bo)
  })
}

// These are the calls that would work for an employee or their lead, once February 1's week had
// been handed in.
fn try_each_write(outsider: TestClient, lead: Colleague, employee_id: Str) {
  (monday, change) = (day("2027-02-01"), from_blank(entries_of("9 off 8 8 8")))
  schedule = full_time(lead.id).schedule
  seen = Seen.of(weeks.Version { employee_id, monday, revision: 1, schedule })
  agreed = lead.client.send(Server.agreements.show(employee_id)).agreed else panic("it's set up")
  _ = outsider.post_call(Server.weeks.show(employee_id, monday))
  _ = outsider.post_call(Server.weeks.take_back(seen))
  _ = outsider.post_call(Server.weeks.save(monday, change, :keep))
  _ = outsider.post_call(Server.reviews.accept(seen))
  _ = outsider.post_call(Server.reviews.send_back(seen, "No."))
  _ = outsider.post_call(Server.reviews.reopen(seen, "No."))
  _ = outsider.post_call(Server.agreements.set_up(employee_id, full_time(lead.id)))
  _ = outsider.post_call(
    Server.agreements.change_schedule(employee_id, Seen.of(agreed), monday, schedule)
  )
}

// A write that's refused at once gets no chance to leak, so a teammate also makes some that work.
fn go_through_own_week(teammate: Colleague) {
  teammate.hand_in("2027-02-01", "9 off 8 8 8")
  teammate.take_back("2027-02-01")
}

// List what a lower role may use after `except`, so that a route that's added later is refused too.
const only_for_admins = """
  /_calls/people/* except /_calls/people/list /_calls/people/invite /_calls/people/withdraw
  /_calls/people/set_disabled
  """

// This is called for each of two users, on one server. If the test can't make an export work, it
// prints a line to add here, and a release waits for that.
fn set_up_users(name: Str) -> Customer {
  (signed_out, admin) = (joined("old-{name}"), signed_in("admin"))
  expect signed_out.post("/_calls/sign_out", "").status() == 204
  ((clerk, _), lead) = (invited("clerk-{name}", :lead), colleague("lead-{name}", :lead))
  user = lead.hire(name)
  note = Note.of("A note from {name}") else panic("it's short")
  change = from_blank(Entries { ..entries_of("9 8 8 8 8"), note })
  _ = user.client.send(Server.weeks.save(day("2027-02-01"), change, :hand_in))
  _ = user.client.send(Server.balances.show(user.id))
  user.take_back("2027-02-01")

  // Setting up someone's hours only works once, so this leaves a newcomer to try that on.
  _ = lead.client.send(Server.agreements.show(colleague("new-{name}").id))
  Customer {
    people: [user.client],
    staff: [copy admin, copy clerk],  // They may see every user's data.
    staff_only: ["/_calls/people/*", "/_calls/agreements/*", "/_calls/reviews/*", "/_calls/team/*"],
    refused: [(signed_out, "/_calls/navigation/show"), (clerk, only_for_admins)],
  }
}

// Staff may see every user above, so here each customer is a whole team, with its own lead.
test "each route keeps teams apart, and refuses a team's former leads" with scenarios {
  set_time_limit(5m)
  access_test.run(play, set_up_team, [
    :shared("/_calls/account/join"),
    :shared("/_calls/reset/*"),
    :shared("/_calls/people/*"),  // Any lead sees every account, and can disable a newcomer.
    :shared_input("/_calls/agreements/*", "lead_id"),  // They can hand someone to any other lead.
    :shared_input("/_calls/agreements/set_up", "employee_id"),  // They can take on any newcomer.
  ])
}

const all_but_signing_in = """
  /_calls/* except /_calls/account/join /_calls/account/sign_in /_calls/reset/* /_calls/session
  /_calls/sign_out
  """

const about_someones_hours = """
  /_calls/* except /_calls/account/* /_calls/reset/* /_calls/session /_calls/sign_out
  /_calls/people/* /_calls/navigation/show /_calls/team/show /_calls/balances/mine
  /_calls/weeks/save /_calls/weeks/take_back /_calls/agreements/set_up
  """

fn set_up_team(name: Str) -> Customer {
  // As an admin, the leaver would still reach everyone if being disabled didn't stop them.
  (admin, leaver) = (signed_in("admin"), colleague("left-{name}", :admin))
  for is_disabled in [true, false, true] {
    admin.send(Server.people.set_disabled(leaver.id, is_disabled))
  }

  (lead, replaced) = (colleague("lead-{name}"), colleague("replaced-{name}", :lead))
  admin.send(Server.people.set_role(lead.id, :lead))
  user = colleague(name)

  // This leaves an invitee to set up or withdraw.
  lead.client.send(Server.people.invite("new-{name}", "new-{name}@example.com", :employee))

  for id in [lead.id, user.id] {
    replaced.client.send(Server.agreements.set_up(id, full_time(replaced.id)))
  }

  agreements.set_terms(replaced, user, full_time(lead.id).terms)

  agreements.set_schedule(lead, user, "2027-03-01", "6 6 6 6 6 0 0")
  for monday in ["2027-02-01", "2027-02-08", "2027-02-15"] { user.hand_in(monday, "9 8 8 8 8") }
  _ = lead.client.send(Server.balances.show(user.id))
  lead.accept(user, "2027-02-01")
  lead.client.send(Server.reviews.reopen(Seen.of(user.week("2027-02-01").version), "No."))
  lead.client.send(Server.reviews.send_back(Seen.of(user.week("2027-02-08").version), "No."))
  user.take_back("2027-02-15")
  Customer {
    people: [lead.client, user.client],
    refused: [(leaver.client, all_but_signing_in), (replaced.client, about_someones_hours)],
  }
}

// `leavers` looks for a team's texts in replies and mail, but it doesn't count an account's id as a
// record's, and this app has no other ids. So it's the test above that has every route refuse a
// leaver, including the ones that are left out here.
test "a lead who has left is sent nothing more about their team" with scenarios {
  set_time_limit(5m)
  access_test.run(play, set_up_leaver, [
    :shared("/_calls/account/join"),
    :shared("/_calls/reset/*"),
    :shared("/_calls/people/*"),
    :shared_input("/_calls/agreements/*", "lead_id"),
    :shared("/_calls/agreements/change_schedule"),
    :shared("/_calls/reviews/*"),
    :shared("/_calls/weeks/save"),
    :shared("/_calls/weeks/take_back"),
  ])
}

fn set_up_leaver(name: Str) -> Customer {
  (lead, their_lead) = (colleague("lead-{name}", :lead), colleague("head-{name}", :lead))
  their_lead.client.send(Server.agreements.set_up(lead.id, full_time(their_lead.id)))
  user = lead.hire(name)
  _ = lead.client.send(Server.balances.show(user.id))
  leaving = signed_in("admin").new_call(Server.people.set_disabled(lead.id, true))
  Customer { people: [copy lead.client, user.client], leavers: [(lead.client, leaving)] }
}
