import tasks
import server/scenarios { anonymous, served_routes }
import ../share/week_status { WeekStatus }
import ./account { signed_in }
import ./main { play }
import ./office { Colleague, colleague, day, entries_of, full_time, lea_and_ann, schedule_of }
import ./people
import ./agreements
import ./agreements { set_schedule }

with scenarios

fn opened(employee: Colleague) -> Seen<Version> { Seen.of(employee.week("2027-02-01").version) }

test "a week is returned, corrected, accepted and reopened" {
  play(() => {
    (lea, ann) = lea_and_ann()
    ann.hand_in("2027-02-01", "8 8 8 8 18")
    lea.client.send(Server.reviews.send_back(opened(ann), "Friday?"))
    ann.hand_in("2027-02-01", "8 8 8 8 8")
    lea.accept(ann, "2027-02-01")
    expect ann.save("2027-02-01", "9") fails e and e.message.contains("ask your lead to reopen it")
    expect ann.client.send(Server.weeks.take_back(opened(ann))) fails e
      and e.message.contains("has been accepted")

    lea.client.send(Server.reviews.reopen(opened(ann), "Monday was a holiday."))
    ann.save("2027-02-01", "off 8 8 8 8")
    expect ann.week("2027-02-01").history.map(it => "{it.name} {it.step.name} {it.reason}") == [
      "Ann handed_in ",
      "Lea returned Friday?",
      "Ann handed_in ",
      "Lea accepted ",
      "Lea reopened Monday was a holiday.",
    ]
  })
}

test "a lead can't decide on a week that changed after they opened it, even if it changed back" {
  play(() => {
    (lea, ann) = lea_and_ann()
    ann.hand_in("2027-02-01", "8 8 8 8 8")
    seen = opened(ann)
    for hours in ["8 8 8 8 12", "8 8 8 8 8"] {
      ann.client.send(Server.weeks.take_back(opened(ann)))
      expect lea.client.send(Server.reviews.accept(seen)) fails e
        and e.message.contains("taken back")
      ann.hand_in("2027-02-01", hours)
      for decision in [Server.reviews.accept(seen), Server.reviews.send_back(seen, "No.")] {
        expect lea.client.send(decision) fails e
          and e.message.contains("changed after you opened it")
      }
    }
  })
}

test "no call that the server offers accepts a week on what the lead opened before it changed" {
  play(() => {
    (lea, ann) = lea_and_ann()
    ann.hand_in("2027-02-01", "8 8 8 8 8")
    shown = lea.client.post_call(Server.weeks.show(ann.id, day("2027-02-01")))
    ann.client.send(Server.weeks.take_back(opened(ann)))
    ann.hand_in("2027-02-01", "9 8 8 8 8")

    by_version = "\{\"seen\": {shown.json_at("version")}}"
    by_monday = "\{\"employee_id\": \"{ann.id}\", \"monday\": \"2027-02-01\"}"
    for (method, path) in served_routes() {
      if method != "POST" or path == "/_calls/sign_out" { continue }
      for body in [by_version[..], by_monday] { _ = lea.client.post(path, body) }
    }

    expect ann.week("2027-02-01").status is :handed_in and lea.ledger_of(ann).balance == 0
    expect lea.client.post("/_calls/reviews/accept", by_version)
      .contains("changed after you opened")
  })
}

test "after fifty times, only a lead can give a week back, and it can still be corrected" {
  play(() => {
    (lea, ann) = lea_and_ann()
    ann.hand_in("2027-02-01", "8 8 8 8 8")
    for _ in 0..50 {
      ann.client.send(Server.weeks.take_back(opened(ann)))
      ann.hand_in("2027-02-01", "8 8 8 8 8")
    }

    expect ann.client.send(Server.weeks.take_back(opened(ann))) fails e
      and e.message.contains("ask your lead to return it")
    lea.client.send(Server.reviews.send_back(opened(ann), "As you asked."))
    ann.hand_in("2027-02-01", "9 8 8 8 8")
    lea.accept(ann, "2027-02-01")
  })
}

test "a week is decided on once, and only an accepted one is reopened" {
  play(() => {
    (lea, ann) = lea_and_ann()
    ann.hand_in("2027-02-01", "8 8 8 8 8")
    expect lea.client.send(Server.reviews.reopen(opened(ann), "No.")) fails e
      and e.message.contains("waiting")
    lea.accept(ann, "2027-02-01")
    for decision in [
      Server.reviews.accept(opened(ann)),
      Server.reviews.send_back(opened(ann), "No."),
    ] {
      expect lea.client.send(decision) fails e
        and e.message == "This week has already been accepted."
    }
  })
}

test "a bad week can't be left out by accepting the ones after it" {
  play(() => {
    (lea, ann) = lea_and_ann()
    ann.save("2027-02-01", "0 0 0 0 0")
    ann.hand_in("2027-02-08", "8 8 8 8 8")
    accepting = Server.reviews.accept(Seen.of(ann.week("2027-02-08").version))
    refusal = "The week of Feb 1 has to be accepted first."
    for client in [copy lea.client, signed_in("admin")] {
      expect client.send(accepting) fails e and e.message == refusal
    }

    ann.hand_in("2027-02-01", "0 0 0 0 0")
    expect lea.client.send(accepting) fails e and e.message == refusal
    lea.accept(ann, "2027-02-01")
    lea.client.send(accepting)

    ledger = lea.ledger_of(ann)
    expect ledger.balance == -40 * 60
    expect ledger.last_crossing is none and ledger.deadline == day("2027-03-14")
  })
}

test "a reopened week holds up the next, but accepted weeks after it still count" {
  play(() => {
    (lea, ann) = lea_and_ann()
    mondays = ["2027-02-01", "2027-02-08", "2027-02-15", "2027-02-22"]
    for monday in reverse mondays { ann.hand_in(monday, "9 8 8 8 8") }
    for monday in mondays[..3] { lea.accept(ann, monday) }
    lea.reopen(ann, "2027-02-08")
    expect lea.ledger_of(ann).balance == 2 * 60
    expect lea.accept(ann, "2027-02-22") fails e
      and e.message == "The week of Feb 8 has to be accepted first."

    ann.hand_in("2027-02-08", "9 8 8 8 8")
    for monday in ["2027-02-08", "2027-02-22"] { lea.accept(ann, monday) }
    expect lea.ledger_of(ann).balance == 4 * 60
  })
}

test "a week with no contracted hours holds nothing up, so long as it's a draft" {
  play(() => {
    lea = colleague("Lea", :lead)
    bo = lea.hire("Bo")
    set_schedule(lea, bo, "2027-02-01", "0 0 0 0 0 0 0")
    set_schedule(lea, bo, "2027-02-15", "8 8 8 8 8 0 0")
    for monday in ["2027-02-15", "2027-02-22"] { bo.hand_in(monday, "8 8 8 8 8") }
    lea.accept(bo, "2027-02-15")

    bo.hand_in("2027-02-01", "2")
    expect lea.accept(bo, "2027-02-22") fails e and e.message.contains("week of Feb 1 ")
    lea.client.send(Server.reviews.send_back(opened(bo), "Weren't you on leave?"))
    expect lea.accept(bo, "2027-02-22") fails e and e.message.contains("week of Feb 1 ")

    bo.hand_in("2027-02-01", "2")
    bo.client.send(Server.weeks.take_back(opened(bo)))
    lea.accept(bo, "2027-02-22")
  })
}

test "a week of time off still has contracted hours, so it has to be accepted" {
  play(() => {
    (lea, ann) = lea_and_ann()
    ann.save("2027-02-01", "off off off off off")
    ann.hand_in("2027-02-15", "8 8 8 8 8")
    expect lea.accept(ann, "2027-02-15") fails e and e.message.contains("week of Feb 1 ")
  })
}

test "a leaver's weeks can be accepted or returned, but not reopened until they're enabled" {
  play(() => {
    (lea, ann) = lea_and_ann()
    for monday in ["2027-02-01", "2027-02-08", "2027-02-15"] { ann.hand_in(monday, "9 8 8 8 8") }
    lea.accept(ann, "2027-02-01")
    third = Seen.of(ann.week("2027-02-15").version)
    lea.client.send(Server.people.set_disabled(ann.id, true))

    for lead in [copy lea, colleague("Ada", :admin)] {
      expect lead.reopen(ann, "2027-02-01") fails e
        and e.message
          == "Ann is disabled, and must be enabled first, so that they can hand it in again."
    }

    lea.accept(ann, "2027-02-08")
    lea.client.send(Server.reviews.send_back(third, "No."))
    expect lea.ledger_of(ann).balance == 2 * 60

    signed_in("admin").send(Server.people.set_disabled(ann.id, false))
    lea.reopen(ann, "2027-02-01")
    expect lea.ledger_of(ann).balance == 60
  })
}

test "only their lead or an admin sees someone's week, or decides on it" {
  play(() => {
    (lea, ann) = lea_and_ann()
    ann.hand_in("2027-02-01", "8 8 8 8 8")
    (bo, max, admin, seen) =
      (lea.hire("Bo"), colleague("Max", :lead), signed_in("admin"), opened(ann))
    admin.send(Server.people.set_role(lea.id, :employee))
    for outsider in [copy bo, copy max, copy lea] {
      expect outsider.client.send(Server.weeks.show(ann.id, day("2027-02-01"))) fails e
        and e.kind is :not_found
    }

    for decision in [
      Server.reviews.accept(seen),
      Server.reviews.send_back(seen, "No."),
      Server.reviews.reopen(seen, "No."),
    ] {
      expect anonymous().send(decision) fails e and e.kind is :signed_out
      expect max.client.send(decision) fails e and e.kind is :not_found
      for employee in [copy ann, copy bo, copy lea] {
        expect employee.client.send(decision) fails e and e.kind is :forbidden
      }
    }

    admin.send(Server.reviews.accept(seen))
  })
}

test "an admin can't accept their own week" {
  play(() => {
    (lea, ada) = (colleague("Lea", :lead), colleague("Ada", :admin))
    lea.client.send(Server.agreements.set_up(ada.id, full_time(lea.id)))
    ada.hand_in("2027-02-01", "8 8 8 8 8")
    expect ada.accept(ada, "2027-02-01") fails e
      and e.message == "That's for your team lead to decide."
  })
}

test "when three people act on a week at once, exactly one succeeds" {
  play(() => {
    (lea, ann) = lea_and_ann()
    ann.hand_in("2027-02-01", "8 8 8 8 9")
    (admin, seen) = (signed_in("admin"), opened(ann))
    replies = simulate(only: [], () => tasks.map_index(3, i => match i {
      0 => lea.client.post_call(Server.reviews.accept(seen))
      1 => admin.post_call(Server.reviews.send_back(seen, "No."))
      else => ann.client.post_call(Server.weeks.take_back(seen))
    }))

    week = ann.week("2027-02-01")
    outcomes: [WeekStatus] = [:accepted, :returned, :draft]
    expect replies.map(reply => reply.status() == 200) == outcomes.map(it => it == week.status)
    expect week.history.size == 2
  })
}

test "when a week is accepted just as its contract changes, exactly one of those succeeds" {
  play(() => {
    (lea, ann) = lea_and_ann()
    ann.hand_in("2027-02-01", "8 8 8 8 9")
    (admin, seen) = (signed_in("admin"), opened(ann))
    agreed = admin.send(Server.agreements.show(ann.id)).agreed else panic("it's set up")
    part_time = schedule_of("6 6 6 6 6 0 0")
    changing =
      Server.agreements.change_schedule(ann.id, Seen.of(agreed), day("2027-02-01"), part_time)
    replies = simulate(only: [], () => tasks.map_index(2, i => match i {
      0 => lea.client.post_call(Server.reviews.accept(seen))
      else => admin.post_call(changing)
    }))

    week = ann.week("2027-02-01")
    is_accepted = week.status is :accepted
    expect replies.map(reply => reply.status() == 200) == [is_accepted, not is_accepted]
    expect week.version.schedule == if is_accepted { seen.value.schedule } else { part_time }
  })
}

test "a week isn't accepted once the one before has been reopened, even at the same moment" {
  play(() => {
    (lea, ann) = lea_and_ann()
    lea.accept_as_due(ann, ["2027-02-01"])
    ann.hand_in("2027-02-08", "8 8 8 8 9")
    (admin, first, second) =
      (signed_in("admin"), opened(ann), Seen.of(ann.week("2027-02-08").version))
    replies = simulate(only: [], () => tasks.map_index(2, i => match i {
      0 => lea.client.post_call(Server.reviews.accept(second))
      else => admin.post_call(Server.reviews.reopen(first, "No."))
    }))

    (reopened, later) = (ann.week("2027-02-01"), ann.week("2027-02-08"))
    is_accepted = later.status is :accepted
    expect replies.map(reply => reply.status()) == [if is_accepted { 200 } else { 400 }, 200]
    expect not is_accepted or later.history[1].at <= reopened.history[2].at
  })
}

test "a week is accepted once, even if the server crashes or its disk fails" {
  play(() => {
    (lea, ann) = lea_and_ann()
    ann.hand_in("2027-02-01", "8 8 8 8 9")
    (same_call, accepting) =
      (lea.client.with_header("idempotency-key", "k1"), Server.reviews.accept(opened(ann)))
    _ = simulate(() => same_call.post_call(accepting))
    same_call.send(accepting)

    week = ann.week("2027-02-01")
    expect week.status is :accepted and week.history.size == 2
    expect week.entries == entries_of("8 8 8 8 9")
  })
}
