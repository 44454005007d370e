import test_tabs { css }
import server/scenarios { wait }
import ./account { signed_in }
import ./agreements
import ./balances
import ./main { play }
import ./people
import ./office { colleague, full_time, lea_and_ann, rows_of }

with scenarios

test "a lead sees their own people, and an admin sees everyone" {
  play(() => {
    ((lea, ann), max) = (lea_and_ann(), colleague("Max", :lead))
    bo = max.hire("Bo")
    ann.hand_in("2027-02-08", "8 8 8 8 8")
    bo.hand_in("2027-02-01", "8 8 8 8 8")

    leas = lea.client.send(Server.team.show())
    expect leas.members.map(it => it.name) == ["Ann"] and leas.waiting.map(it => it.name) == ["Ann"]
    expect signed_in("admin").send(Server.team.show()).waiting.map(it => it.name) == ["Bo", "Ann"]
    expect ann.client.send(Server.team.show()) fails e and e.kind is :forbidden
    for outsider in [lea, ann] {
      expect outsider.client.send(Server.balances.show(bo.id)) fails e and e.kind is :not_found
    }
  })
}

test "an employee and their lead get the same balance, which moves when a week is accepted" {
  play(() => {
    (lea, ann) = lea_and_ann()
    ann.hand_in("2027-02-01", "8 8 8 8 9:15")
    expect lea.client.send(Server.team.show()).members[0].balance == 0
    lea.accept(ann, "2027-02-01")
    expect lea.client.send(Server.team.show()).members[0].balance == 75
    expect ann.client.send(Server.balances.mine())?.accepted.ledger.balance == 75
    expect lea.client.send(Server.balances.mine()) is none
  })
}

test "withdrawing an invitation takes that person off their lead's team" {
  play(() => {
    (lea, max) = (colleague("Lea", :lead), colleague("Max", :lead))
    lea.client.send(Server.people.invite("Ann", "ann@example.com", :employee))
    id = copy (lea.client.send(Server.people.list()).last() else panic("she's listed")).id
    lea.client.send(Server.agreements.set_up(id, full_time(lea.id)))

    expect max.client.send(Server.people.withdraw(id)) fails e
      and e.message == "Only their own lead or an admin can remove them."
    lea.client.send(Server.people.withdraw(id))
    expect lea.client.send(Server.team.show()).members.is_empty()
  })
}

test "someone whose lead's invitation is withdrawn is told that they need a lead" with test_tabs {
  play(() => {
    (admin, ann) = (signed_in("admin"), colleague("Ann"))
    admin.send(Server.people.invite("Lea", "lea@example.com", :lead))
    id = copy (admin.send(Server.people.list()).last() else panic("she's listed")).id
    admin.send(Server.agreements.set_up(ann.id, full_time(id)))
    admin.send(Server.people.withdraw(id))

    tab = ann.client.open_tab("/")
    expect tab.is_visible("40:00 a week · Back to zero within 6 weeks · Needs a lead")
  })
}

test "the team's screen lists the oldest week and the most pressing balance first" with test_tabs {
  play(() => {
    (lea, ann) = lea_and_ann()
    (bo, _) = (lea.hire("Bo", opening: -1500), colleague("Cy"))
    ann.hand_in("2027-02-01", "7 10 8 8 8")
    lea.accept(ann, "2027-02-01")
    ann.hand_in("2027-02-15", "off 8 8 8 7:20")
    bo.hand_in("2027-02-08", "9 9 8 8 8")

    tab = lea.client.open_tab("/")
    expect tab.address() == "/team" and tab.texts(css("nav .badge")) == ["2 waiting"]
    expect tab.texts(css(".waiting b")) == ["Bo", "Ann"]
    expect tab.texts(css(".waiting small")) == [
      "Feb 8 – Feb 14 · 42:00 of 40:00",
      "The week of Feb 1 has to be accepted first.",
      "Feb 15 – Feb 21 · 31:20 of 32:00",
      "The week of Feb 8 has to be accepted first.",
    ]
    expect tab.texts(css(".waiting .signed")) == ["+2:00", "−0:40"]
    expect rows_of(tab, 7) == [
      "Bo | Out of reach | −25:00 | None yet | Mar 14, 2027 | 3 weeks | Lea",
      "Ann | On track | +1:00 | Feb 2, 2027 | Mar 16, 2027 | 2 weeks | Lea",
    ]
    expect tab.attribute(css(".track .shortfall"), "style")?.contains("width: 50%") == true
    expect tab.attribute(css(".track .surplus"), "style")?.contains("width: 2%") == true
    expect tab.texts(css(".newcomers b")) == ["Admin", "Cy"]
  })
}

test "an admin sees who has left, and who has lost their lead" with test_tabs {
  play(() => {
    ((lea, ann), admin) = (lea_and_ann(), signed_in("admin"))
    for id in [lea.id, ann.id] { admin.send(Server.people.set_disabled(id, true)) }
    tab = admin.open_tab("/team")
    expect rows_of(tab, 7)
      == ["Ann | Has left | 0:00 | None yet | Mar 14, 2027 | 4 weeks | Needs a lead"]
    expect tab.is_visible("Nothing is waiting for you.") and tab.count(css(".newcomers")) == 0
  })
}
