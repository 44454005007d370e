import server/scenarios
import ./main { play }
import ./office { colleague, full_time }

with scenarios

test "a lead sets up someone's hours once, and never their own" {
  play(() => {
    (lea, ann) = (colleague("Lea", :lead), colleague("Ann"))
    for_ann = Server.agreements.set_up(ann.id, full_time(lea.id))
    expect ann.client.send(for_ann) fails e and e.kind is :forbidden
    lea.client.send(for_ann)
    expect lea.client.send(for_ann) fails e and e.message.contains("already set up")
    expect lea.client.send(Server.agreements.set_up(lea.id, full_time(lea.id))) fails e
      and e.message == "Another lead has to set up your hours."
  })
}

test "an agreement needs a real person, a lead who is someone else, and a week near today" {
  play(() => {
    (lea, max, ann) = (colleague("Lea", :lead), colleague("Max", :lead), colleague("Ann"))
    expect lea.client.send(Server.agreements.set_up("nobody", full_time(lea.id))) fails e
      and e.kind is :not_found
    expect lea.client.send(Server.agreements.set_up(max.id, full_time(ann.id))) fails e
      and e.message == "That person isn't a team lead."
    expect lea.client.send(Server.agreements.set_up(max.id, full_time(max.id))) fails e
      and e.message == "Nobody can be their own team lead."
    for first_week in ["0000-01-01", "2026-02-01", "9999-12-31"] {
      expect lea.client.send(
        Server.agreements.set_up(ann.id, full_time(lea.id, first_week))
      ) fails e and e.message == "Choose a week within a year of today."
    }
  })
}
