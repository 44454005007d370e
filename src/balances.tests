// Compares the server with a plain model, which shares no code with it. This covers what the
// proofs leave out: that a fair request works, and the smaller figures on each screen.
import calls { Seen }
import server/scenarios { kill, start }
import ../share/balance { Ledger }
import ./agreements { set_schedule, set_terms }
import ./main { play }
import ./navigation
import ./office { Colleague, day, full_time, lea_and_ann }
import ./reviews
import ./sheet { Status }
import ./team
import ./weeks

// All three weeks are over when a scene starts.
table Monday | text: Str {
  first      | "2027-02-01"
  second     | "2027-02-08"
  third      | "2027-02-15"
}

// These are so close together that a balance often touches or crosses zero.
type Length = Int where 7 <= it <= 9
type FreeDay = Int where 0 <= it <= 2
data Worked { monday: Length, other_days: Length, saturday: FreeDay? }

// An action may take a week through several steps, so that a short list reaches the later ones.
type Action =
  | save(Monday, Worked)
  | hand_in(Monday, Worked)
  | hand_in_blank(Monday)
  | hand_in_and_accept_up_to(Monday, Worked)
  | take_back(Monday)
  | accept(Monday)
  | send_back(Monday)
  | reopen(Monday)
  | contract(Monday, Length)
  | leave(Monday)
  | restart

type Actions = List<Action> where it.size <= 12

// `worked` has the hours of each day from Monday on, and `due` is those of a weekday.
data PlainWeek { status: Status = :draft, worked: List<Int> = [], due: Int = 8 }

fn PlainWeek.minutes(self) -> Int { (@worked.sum() - @due * min(@worked.size, 5)) * 60 }

fn PlainWeek.is_on_leave(self) -> Bool { @status is :draft and @due == 0 and @worked.is_empty() }

fn PlainWeek.status_name(self) -> Str {
  if @is_on_leave() { "on_leave" } else { @status.name }
}

data Office { lea: Colleague, ann: Colleague, model: List<PlainWeek> }

fn Office.enter(edit self, monday: Monday, worked: Worked, intent: weeks.Intent) {
  var hours = List.filled_by(5, i => Int(if i == 0 { worked.monday } else { worked.other_days }))
  if worked.saturday is some(extra) { hours.push(extra) }
  edit week = @model[Int(monday)]
  if week.status is :handed_in | :accepted {
    expect @ann.save(monday.text, hours.map(n => "{n}").join(" "), intent) fails e
      and e.kind is :invalid
    return
  }

  @ann.save(monday.text, hours.map(n => "{n}").join(" "), intent)
  week.worked = hours
  if intent is :hand_in { week.status = :handed_in }
}

fn Office.hand_in_blank(edit self, monday: Monday) {
  edit week = @model[Int(monday)]
  if week.status is :handed_in | :accepted or week.due > 0 {
    expect @ann.hand_in(monday.text, "_") fails e and e.kind is :invalid
    return
  }

  @ann.hand_in(monday.text, "_")
  week.worked = []
  week.status = :handed_in
}

fn Office.move(edit self, monday: Monday, from: Status, to: Status) {
  seen = Seen.of(@ann.week(monday.text).version)
  reply = match (from, to) {
    (_, :draft) => @ann.client.post_call(Server.weeks.take_back(seen))
    (_, :accepted) => @lea.client.post_call(Server.reviews.accept(seen))
    (:accepted, _) => @lea.client.post_call(Server.reviews.reopen(seen, "No."))
    else => @lea.client.post_call(Server.reviews.send_back(seen, "No."))
  }

  lacks_hours = @model[Int(monday)].worked.is_empty() and @model[Int(monday)].due > 0
  is_held_up = to is :accepted and (lacks_hours or @in_the_way(monday) is not none)
  is_allowed = @model[Int(monday)].status == from and not is_held_up
  expect reply.status() == if is_allowed { 200 } else { 400 }
  if is_allowed { @model[Int(monday)].status = to }
}

fn Office.in_the_way(self, monday: Monday) -> Date? {
  at = try @model[..Int(monday)].find_where(
    week => week.status is not :accepted and (week.status is not :draft or week.due > 0)
  )
  day(Monday.all[at].text)
}

fn Office.change_contract(edit self, monday: Monday, due: Int) {
  schedule = "{due} ".repeat(5) + "0 0"
  if @model[Int(monday)..].any(week => week.status is :accepted) {
    expect set_schedule(@lea, @ann, monday.text, schedule) fails e and e.kind is :invalid
    return
  }

  set_schedule(@lea, @ann, monday.text, schedule)
  if due == 0 { set_schedule(@lea, @ann, "2027-02-22", "8 8 8 8 8 0 0") }
  for i in Int(monday)..@model.size { @model[i].due = due }
}

fn Office.act(edit self, action: Action) {
  match action {
    :save(monday, worked) => @enter(monday, worked, :keep)
    :hand_in(monday, worked) => @enter(monday, worked, :hand_in)
    :hand_in_blank(monday) => @hand_in_blank(monday)
    :hand_in_and_accept_up_to(last, worked) => {
      for monday in Monday.all[..Int(last) + 1] {
        @enter(monday, worked, :hand_in)
        @move(monday, :handed_in, :accepted)
      }
    }
    :take_back(monday) => @move(monday, :handed_in, :draft)
    :accept(monday) => @move(monday, :handed_in, :accepted)
    :send_back(monday) => @move(monday, :handed_in, :returned)
    :reopen(monday) => @move(monday, :accepted, :returned)
    :contract(monday, due) => @change_contract(monday, due)
    :leave(monday) => @change_contract(monday, 0)
    :restart => {
      kill()
      start([])
    }
  }
}

data Figures { balance: Int, last_crossing: Date?, deadline: Date? }

fn figures_in(ledger: Ledger) -> Figures {
  Figures {
    balance: ledger.balance,
    last_crossing: ledger.last_crossing,
    deadline: ledger.deadline,
  }
}

// A draft here is either blank or ready to hand in, and then counts as if it had been.
fn Office.figures(self, counted: [Status]) -> Figures {
  var balance = 0, crossed_on = 0  // That's a day of February.
  for i, week in @model {
    is_unready = week.status is :draft and week.worked.is_empty() and week.due > 0
    is_clear_leave = week.is_on_leave() and @in_the_way(Monday.all[i]) is none
    if (is_unready or not counted.has(week.status)) and not is_clear_leave { continue }
    for weekday in 0..7 {
      before = balance
      if weekday < week.worked.size { balance += week.worked[weekday] * 60 }
      if weekday < min(5, week.worked.size) { balance -= week.due * 60 }
      if balance == 0 or before * balance < 0 { crossed_on = 7 * i + weekday + 1 }
    }
  }

  Figures {
    balance,
    last_crossing: Date.of(2027, 2, crossed_on),
    deadline: day("2027-01-31").plus_days(crossed_on + 42),
  }
}

fn Office.compare(self) {
  shown = @ann.client.send(Server.balances.show(@ann.id))
  (accepted, preview) = (shown.accepted.ledger, (shown.preview else shown.accepted).ledger)
  expect figures_in(accepted) == @figures([:accepted])
  expect figures_in(preview) == @figures([:accepted, :handed_in, :draft])
  expect shown.weeks[..3].map(it => (it.status.name, it.difference, it.due))
    == @model.map(it => (it.status_name(), it.minutes(), it.due * 5 * 60))

  // The week of February 22 is over too, and is always blank.
  to_hand_in = @model.count(week => week.status is :draft | :returned and not week.is_on_leave())
  waiting = @model.count(week => week.status is :handed_in)
  expect shown.unaccepted_weeks == 1 + to_hand_in + waiting and shown.reminder?.others == to_hand_in

  third = @ann.week(Monday.third.text)
  earlier = @model[..2].filter(week => week.status is :accepted)
  expect third.balance_before == earlier.sum(week => week.minutes())
  expect third.unaccepted_before == 2 - earlier.size - @model[..2].count(week => week.is_on_leave())
  expect third.in_the_way == @in_the_way(:third)

  led = @lea.client.send(Server.team.show())
  team.TeamMember { balance, last_crossing, deadline, .. } = led.members[0]
  expect Figures { balance, last_crossing, deadline } == @figures([:accepted])
  expect led.members[0].weeks_behind == 1 + to_hand_in
  expect led.waiting.size == waiting
  expect led.waiting.map(it => it.in_the_way)
    == Monday.all.filter(it => @model[Int(it)].status is :handed_in).map(it => @in_the_way(it))
  expect @lea.client.send(Server.navigation.show()).weeks_waiting == waiting
}

test "the server agrees with a plain model of three weeks" (actions: Actions) with scenarios {
  set_time_limit(5m)
  play(() => {
    (lea, ann) = lea_and_ann()
    var workplace = Office { lea, ann, model: List.filled(3, PlainWeek {}) }
    for action in actions {
      workplace.act(action)
      workplace.compare()
    }
  })
}

test "the preview counts a Saturday's work in a draft" with scenarios {
  play(() => {
    (lea, ann) = lea_and_ann()
    set_terms(lea, ann, full_time(lea.id, "2027-02-22").terms)
    ann.save("2027-02-22", "8 8 8 8 8 3")
    shown = ann.client.send(Server.balances.show(ann.id))
    expect shown.accepted.ledger.balance == 0
    expect shown.preview.map(it => figures_in(it.ledger))
      == Figures { balance: 3 * 60, last_crossing: day("2027-02-26"), deadline: day("2027-04-09") }
  })
}
