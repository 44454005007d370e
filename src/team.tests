import calls { Edit }
import test_tabs { css }
import server/scenarios { wait }
import ./account { signed_in }
import ./agreements
import ./balances
import ./main { play }
import ./people { id_of }
import ./office { colleague, day, entries_of, full_time, lea_and_ann, rows_of, starting_in_march }
import ./weeks

with scenarios

test "a lead sees their own people, and an admin sees everyone" {
  play(() => {
    ((lea, ann), max) = (lea_and_ann(), colleague("Max", :lead))
    bo = max.hire("Bo")
    ann.hand_in("2027-02-08", "8 8 8 8 8")
    bo.hand_in("2027-02-01", "8 8 8 8 8")

    leas = lea.client.send(Server.team.show())
    expect leas.members.map(it => it.name) == ["Ann"] and leas.waiting.map(it => it.name) == ["Ann"]
    expect signed_in("admin").send(Server.team.show()).waiting.map(it => it.name) == ["Bo", "Ann"]
    expect ann.client.send(Server.team.show()) fails e and e.kind is :forbidden
    for outsider in [lea, ann] {
      expect outsider.client.send(Server.balances.show(bo.id)) fails e and e.kind is :not_found
    }
  })
}

test "an employee and their lead get the same balance, which moves when a week is accepted" {
  play(() => {
    (lea, ann) = lea_and_ann()
    ann.hand_in("2027-02-01", "8 8 8 8 9:15")
    expect lea.client.send(Server.team.show()).members[0].balance == 0
    lea.accept(ann, "2027-02-01")
    expect lea.client.send(Server.team.show()).members[0].balance == 75
    expect ann.client.send(Server.balances.mine())?.accepted.ledger.balance == 75
    expect lea.client.send(Server.balances.mine()) is none
  })
}

test "withdrawing an invitation takes that person off their lead's team" {
  play(() => {
    (lea, max) = (colleague("Lea", :lead), colleague("Max", :lead))
    lea.client.send(Server.people.invite("Ann", "ann@example.com", :employee))
    id = id_of(lea.client, "Ann")
    lea.client.send(Server.agreements.set_up(id, full_time(lea.id)))

    expect max.client.send(Server.people.withdraw(id)) fails e
      and e.message == "Only their own lead or an admin can remove them."
    lea.client.send(Server.people.withdraw(id))
    expect lea.client.send(Server.team.show()).members.is_empty()
  })
}

test "someone whose lead's invitation is withdrawn is told that they need a lead" with test_tabs {
  play(() => {
    (admin, ann) = (signed_in("admin"), colleague("Ann"))
    admin.send(Server.people.invite("Lea", "lea@example.com", :lead))
    id = id_of(admin, "Lea")
    admin.send(Server.agreements.set_up(ann.id, full_time(id)))
    admin.send(Server.people.withdraw(id))

    tab = ann.client.open_tab("/")
    expect tab.is_visible("40:00 a week · Back to zero within 6 weeks · Needs a lead")
  })
}

test "the team's screen lists the oldest week and the most pressing balance first" with test_tabs {
  play(() => {
    (lea, ann) = lea_and_ann()
    (bo, _) = (lea.hire("Bo", opening: -1500), colleague("Cy"))
    ann.hand_in("2027-02-01", "7 10 8 8 8")
    lea.accept(ann, "2027-02-01")
    ann.hand_in("2027-02-15", "off 8 8 8 7:20")
    bo.hand_in("2027-02-08", "9 9 8 8 8")

    tab = lea.client.open_tab("/")
    expect tab.address() == "/team" and tab.texts(css("nav .badge")) == ["2 waiting"]
    expect tab.texts(css(".waiting b")) == ["Bo", "Ann"]
    expect tab.texts(css(".waiting small")) == [
      "Feb 8 – Feb 14 · 42:00 of 40:00",
      "The week of Feb 1 has to be accepted first.",
      "Feb 15 – Feb 21 · 31:20 of 32:00",
      "The week of Feb 8 has to be accepted first.",
    ]
    expect tab.texts(css(".waiting .signed")) == ["+2:00", "−0:40"]
    expect rows_of(tab, 7) == [
      "Bo | Out of reach | −25:00 | None yet | Mar 14, 2027 | 3 weeks | Lea",
      "Ann | On track | +1:00 | Feb 2, 2027 | Mar 16, 2027 | 2 weeks | Lea",
    ]
    expect tab.attribute(css(".track .shortfall"), "style")?.contains("width: 50%") == true
    expect tab.attribute(css(".track .surplus"), "style")?.contains("width: 2%") == true
    expect tab.texts(css(".newcomers b")) == ["Admin", "Cy"]
  })
}

test "an admin sees who has left, and who has lost their lead" with test_tabs {
  play(() => {
    ((lea, ann), admin) = (lea_and_ann(), signed_in("admin"))
    for id in [lea.id, ann.id] { admin.send(Server.people.set_disabled(id, true)) }
    tab = admin.open_tab("/team")
    expect rows_of(tab, 7)
      == ["Ann | Has left | 0:00 | None yet | Mar 14, 2027 | 4 weeks | Needs a lead"]
    expect tab.is_visible("Nothing is waiting for you.") and tab.count(css(".newcomers")) == 0
  })
}

test "a lead sees the plans that count in the 28 days from today" with test_tabs {
  play(() => {
    (lea, ann) = starting_in_march(8)
    ann.save("2027-03-01", "_ _ _ _ _@0 _@2")
    ann.save("2027-03-22", "_ _ _ _ _ _ _@2")
    ann.save("2027-03-29", "_@0")
    first_tab = lea.client.open_tab("/team")
    expect rows_of(first_tab, 4, ".planned-days") == [
      "Ann | Fri, Mar 5, 2027 | 0:00 | −8:00",
      "Ann | Sat, Mar 6, 2027 | 2:00 | +2:00",
      "Ann | Sun, Mar 28, 2027 | 2:00 | +2:00",
    ]
    first_tab.click("Sun, Mar 28, 2027")
    expect first_tab.address() == "/weeks/{ann.id}/2027-03-22"
    expect first_tab.is_visible("Planned 2:00")
    first_tab.close()

    wait(96h)
    expect ann.hand_in("2027-03-01", "8 8 8 8 _@0 _@2") fails e
      and e.message.starts_with("Enter Friday's hours")
    ann.hand_in("2027-03-01", "8 8 8 8 0@0 _@2")
    expect rows_of(lea.client.open_tab("/team"), 4, ".planned-days")
      == ["Ann | Sun, Mar 28, 2027 | 2:00 | +2:00", "Ann | Mon, Mar 29, 2027 | 0:00 | −8:00"]
    expect lea.ledger_of(ann).balance == 8 * 60
    lea.accept(ann, "2027-03-01")
    expect lea.ledger_of(ann).balance == 0
  })
}

test "planned days are listed by date, and then by name" {
  play(() => {
    lea = colleague("Lea", :lead)
    for (name, plans) in [("Cy", "_@1 _@2"), ("Ann", "_ _@3 _@4"), ("Bo", "_@5 _@6")] {
      lea.hire(name).save("2027-03-08", plans)
    }

    expect lea.client.send(Server.team.show()).planned.map(it => "{it.plan.date.day} {it.name}")
      == ["8 Bo", "8 Cy", "9 Ann", "9 Bo", "9 Cy", "10 Ann"]
  })
}

test "outsiders don't see a plan, and neither a lead nor an admin can change one" with test_tabs {
  play(() => {
    (lea, ann) = starting_in_march(8)
    (max, bo, admin) = (colleague("Max", :lead), lea.hire("Bo"), signed_in("admin"))
    (monday, planned) = (day("2027-03-01"), entries_of("_ _ _ _ _@0"))
    ann.save("2027-03-01", "_ _ _ _ _@0")
    expect admin.send(Server.team.show()).planned.size == 1
    expect max.client.open_tab("/team")
      .is_visible("Nobody has planned a day in the next four weeks.")
    for outsider in [max, bo] {
      expect outsider.client.send(Server.weeks.show(ann.id, monday)) fails e
        and e.kind is :not_found
    }

    for client in [lea.client, admin] {
      change = Edit.of(planned.keyed(), entries_of("_ _ _ _ _@8").keyed())
      expect client.send(Server.weeks.save(monday, change, :keep)) fails e and e.kind is :forbidden
    }

    expect ann.week("2027-03-01").entries == planned
  })
}
