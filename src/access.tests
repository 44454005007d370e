import calls { Edit, Seen }
import server/access_test { Customer }
import server/scenarios { anonymous }
import server/two_worlds
import ../share/week { Entries, Note }
import ./account { joined, signed_in }
import ./agreements
import ./balances
import ./main { play }
import ./office { colleague, day, entries_of, full_time, lea_and_ann }
import ./people { invited }
import ./reviews
import ./weeks

// This fails if a user can see or change what's another's, or use what's only for staff. It finds
// each export by itself.
test "each route keeps users apart" with scenarios {
  set_time_limit(5m)
  access_test.run(play, set_up_users, [
    :shared("/_calls/account/join"),
    :shared("/_calls/reset/*"),
  ])
}

// The test above lets a `:shared` route send anything. This one plays a scene twice, changing only
// a secret, and fails if any route then sends an outsider something different.
test "only leads can tell what an employee's email address is" with scenarios {
  set_time_limit(5m)
  two_worlds.run(play, worlds => {
    (admin, (bo, _)) = (signed_in("admin"), invited("bo"))
    _ = worlds.secretly_either(
      owner: admin,
      outsiders: [bo, anonymous()],
      () => admin.post_call(Server.people.invite("Ann", "ann@example.com", :employee)),
      () => admin.post_call(Server.people.invite("Ann", "amy@example.com", :employee)),
    )
  })
}

test "nothing that a teammate or another lead reads or does tells them someone's hours"
    with scenarios {
  set_time_limit(5m)
  two_worlds.run(play, worlds => {
    (lea, ann) = lea_and_ann()
    outsiders = [copy lea.hire("Bo").client, copy colleague("Max", :lead).client, anonymous()]
    (monday, change) = (day("2027-02-01"), Edit.of(Entries {}, entries_of("9 off 8 8 8")))
    _ = worlds.secretly(
      owner: ann.client,
      outsiders: outsiders,
      () => ann.client.post_call(Server.weeks.save(monday, change, :hand_in)),
    )

    // These are the calls that would work for her or her lead.
    seen = Seen.of(weeks.Version { ..ann.week("2027-02-01").version, revision: 1 })
    agreed = lea.client.send(Server.agreements.show(ann.id)).agreed else panic("it's set up")
    for outsider in outsiders {
      _ = outsider.post_call(Server.weeks.show(ann.id, monday))
      _ = outsider.post_call(Server.weeks.take_back(seen))
      _ = outsider.post_call(Server.weeks.save(monday, change, :keep))
      _ = outsider.post_call(Server.reviews.accept(seen))
      _ = outsider.post_call(Server.reviews.send_back(seen, "No."))
      _ = outsider.post_call(Server.reviews.reopen(seen, "No."))
      _ = outsider.post_call(Server.agreements.set_up(ann.id, full_time(lea.id)))
      _ = outsider.post_call(
        Server.agreements.change_schedule(ann.id, Seen.of(agreed), monday, seen.value.schedule)
      )
    }
  })
}

// List what a lower role may use after `except`, so that a route that's added later is refused too.
const only_for_admins = """
  /_calls/people/* except /_calls/people/list /_calls/people/invite /_calls/people/withdraw
  /_calls/people/set_disabled
  """

// This is called for each of two users, on one server. If the test can't make an export work, it
// prints a line to add here, and a release waits for that.
fn set_up_users(name: Str) -> Customer {
  (signed_out, admin) = (joined("old-{name}"), signed_in("admin"))
  expect signed_out.post("/_calls/sign_out", "").status() == 204
  ((clerk, _), (leaver, leaver_id)) =
    (invited("clerk-{name}", :lead), invited("left-{name}", :lead))
  user = office.Colleague { client: leaver, id: leaver_id }.hire(name)
  note = Note.of("A note from {name}") else panic("it's short")
  change = Edit.of(Entries {}, Entries { ..entries_of("9 8 8 8 8"), note })
  _ = user.client.send(Server.weeks.save(day("2027-02-01"), change, :hand_in))
  _ = user.client.send(Server.balances.show(user.id))
  user.client.send(Server.weeks.take_back(Seen.of(user.week("2027-02-01").version)))
  Customer {
    people: [user.client],
    staff: [copy admin, copy clerk],  // They may see every user's data.
    staff_only: ["/_calls/people/*", "/_calls/agreements/*", "/_calls/reviews/*", "/_calls/team/*"],
    refused: [(signed_out, "/_calls/navigation/show"), (clerk, only_for_admins)],
    leavers: [(leaver, admin.new_call(Server.people.set_disabled(leaver_id, true)))],
  }
}
