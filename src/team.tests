import server/scenarios { wait }
import ./account { signed_in }
import ./balances
import ./main { play }
import ./office { colleague, lea_and_ann }

with scenarios

test "a lead sees their own people, and an admin sees everyone" {
  play(() => {
    ((lea, ann), max) = (lea_and_ann(), colleague("Max", :lead))
    bo = max.hire("Bo")
    ann.hand_in("2027-02-08", "8 8 8 8 8")
    bo.hand_in("2027-02-01", "8 8 8 8 8")

    leas = lea.client.send(Server.team.show())
    expect leas.members.map(it => it.name) == ["Ann"] and leas.waiting.map(it => it.name) == ["Ann"]
    expect signed_in("admin").send(Server.team.show()).waiting.map(it => it.name) == ["Bo", "Ann"]
    expect ann.client.send(Server.team.show()) fails e and e.kind is :forbidden
    for outsider in [lea, ann] {
      expect outsider.client.send(Server.balances.show(bo.id)) fails e and e.kind is :not_found
    }
  })
}

test "an employee and their lead get the same balance, which moves when a week is accepted" {
  play(() => {
    (lea, ann) = lea_and_ann()
    ann.hand_in("2027-02-01", "8 8 8 8 9:15")
    expect lea.client.send(Server.team.show()).members[0].balance == 0
    lea.accept(ann, "2027-02-01")
    expect lea.client.send(Server.team.show()).members[0].balance == 75
    expect ann.client.send(Server.balances.mine())?.accepted.ledger.balance == 75
    expect lea.client.send(Server.balances.mine()) is none
  })
}
