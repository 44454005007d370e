// One employee's balance, as they and their lead see it.
import locale
import time { Date }
import widgets/tabs
import ../../share/hours { clock, signed }
import ../../src/balances { Overview }
import ../../src/standing { Standing }
import ./balance_chart { BalanceChart }
import ./labels { OutlookBadge, Signed, short_date, week_span }
import ./layout { Shell }
import ./way_back { WayBack }
import ./week_list { WeekList }

view MemberScreen(id: Text) at "/team/{id}" in Shell {
  live overview = await Server.balances.show(id)

  <Balance overview={@overview}/>
}

pub view Balance(overview: Overview) {
  live heading: Text = if overview.is_own { "My balance" } else { overview.name }
  live current_week = max(overview.today.monday(), overview.terms.first_week)
  live limit = overview.terms.week_limit.with_noun("week", "weeks")

  <title>{@heading}</title>
  <header>
    <hgroup>
      <h1 class="row">{@heading}<OutlookBadge outlook={overview.accepted.outlook}/></h1>
      <p>
        "{clock(overview.weekly_minutes)} a week · Back to zero within {@limit} · "
        if overview.lead_name is some(name) { "Led by {name}" } else { "Needs a lead" }
      </p>
    </hgroup>
    if overview.is_own {
      <a class="button primary" href="/weeks/{overview.employee_id}/{@current_week}">
        "Enter hours"
      </a>
    } else {
      <a class="button" href="/team/{overview.employee_id}/agreement">"Edit agreement"</a>
    }
  </header>
  <Figures overview={overview}/>
  <Notices overview={overview}/>
  <Course overview={overview}/>
  <WeekList overview={overview}/>
}

table Basis | label: Str {
  accepted  | "Accepted weeks"
  preview   | "Preview with entered hours"
}

// Where the balance has been and where it has to go, with or without the hours still to be
// accepted. It opens on the preview, which doesn't ask again for minutes that were made up.
view Course(overview: Overview) {
  var basis = Basis.preview

  if overview.preview is some(preview) {
    <div>
      <tabs.Tabs
        id="basis"
        aria-label="What to count"
        items={Basis.all}
        selected={@basis}
        on.select={@basis = value}
      >
        view label(choice) { {choice.label} }
      </tabs.Tabs>
      <tabs.Panel id="basis">
        pending = signed(preview.ledger.balance - overview.accepted.ledger.balance)
        <p class="muted basis">
          if @basis is :preview {
            "This counts {pending} that isn't accepted yet, for a balance of {signed(preview.ledger.balance)}."
          } else {
            "This leaves out {pending} that's entered, but isn't accepted yet."
          }
        </p>
        <ChartAndWayBack
          overview={overview}
          standing={if @basis is :preview { preview } else { overview.accepted }}
        />
      </tabs.Panel>
    </div>
  } else {
    <ChartAndWayBack overview={overview} standing={overview.accepted}/>
  }
}

view ChartAndWayBack(overview: Overview, standing: Standing) {
  live entered = (overview.preview else overview.accepted).ledger.balance

  <div class="course">
    <BalanceChart
      standing={standing}
      first_week={overview.terms.first_week}
      today={overview.today}
    />
    <WayBack
      employee_id={overview.employee_id}
      standing={standing}
      left_out={@entered - standing.ledger.balance}
    />
  </div>
}

view Figures(overview: Overview) {
  live ledger = overview.accepted.ledger

  <dl class="stats figures">
    <div>
      <dt>"Balance"</dt>
      <dd><Signed minutes={@ledger.balance}/></dd>
      <dd>
        if overview.unaccepted_weeks == 0 {
          "Up to date"
        } else {
          "{overview.unaccepted_weeks.with_noun("past week", "past weeks")} not accepted yet"
        }
      </dd>
    </div>
    <div>
      <dt>"Last crossing"</dt>
      if @ledger.last_crossing is some(date) {
        <dd>{short_date(date)}</dd>
        <dd>{distance(date, overview.today)}</dd>
      } else {
        <dd>"None yet"</dd>
        <dd>"Counting from {short_date(overview.terms.first_week)}"</dd>
      }
    </div>
    <div>
      <dt>"Deadline"</dt>
      <dd>{short_date(@ledger.deadline)}</dd>
      <dd class.danger={overview.today > @ledger.deadline}>
        {distance(@ledger.deadline, overview.today)}
      </dd>
    </div>
  </dl>
}

fn distance(date: Date, today: Date) -> Text {
  days = time.days_between(today, date)
  match days {
    -1 => "Yesterday"
    0 => "Today"
    1 => "Tomorrow"
    else => if days > 0 { "In {days} days" } else { "{-days} days ago" }
  }
}

view Notices(overview: Overview) {
  live deadline = overview.accepted.ledger.deadline

  <div class="stack notices">
    if overview.accepted.outlook is :overdue {
      <p class="alert danger">
        "The balance had to reach zero by {locale.date(@deadline)}, and no accepted week shows that it did."
      </p>
    } else if overview.accepted.outlook is :out_of_reach {
      <p class="alert danger">
        "Too few workdays are left to clear this balance by {locale.date(@deadline)}."
      </p>
    }
    if overview.preview is some(preview) and preview.ledger.deadline != @deadline {
      <p class="alert primary">
        "If the hours entered so far are accepted, the deadline will move to {locale.date(preview.ledger.deadline)}."
        if overview.weeks.any(week => week.status is :returned) {
          " That leaves out returned weeks, which may change it."
        }
      </p>
    }
    if overview.awaiting_hours is some(date) {
      <p class="alert warning">
        <span>
          "{short_date(date)} was planned, and still needs its hours in "
          <a href="/weeks/{overview.employee_id}/{date.monday()}">
            "the week of {short_date(date.monday())}"
          </a>
          "."
        </span>
      </p>
    }
    if overview.reminder is some(reminder) {
      <p class="alert warning">
        <span>
          <a href="/weeks/{overview.employee_id}/{reminder.monday}">
            "The week of {short_date(reminder.monday)}"
          </a>
          if reminder.is_returned { " was returned" } else { " hasn't been handed in" }
          if reminder.others > 0 {
            ", and {reminder.others.with_noun("more is", "more are")} outstanding."
          } else {
            "."
          }
        </span>
      </p>
    }
  </div>
}
