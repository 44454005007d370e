// The people and the dates that the scenes share. A scene starts on Monday, March 1, 2027.
import calls { Edit, Seen }
import test_tabs { BrowserTab, css }
import time { Date }
import server/scenarios { TestClient }
import ../share/balance { Ledger }
import ../share/hours { DayHours, Hours }
import ../share/terms { OpeningBalance, Schedule, Terms, WeekLimit }
import ../share/week { DayEntry, Entries, KeyedEntries }
import ./agreements { NewAgreement }
import ./balances
import ./people { invited }
import ./reviews
import ./roles { Role }
import ./weeks { Intent, ShownWeek }

pub data Colleague { client: TestClient, id: Text }

pub fn day(text: Str) -> Date { Date.parse(text) else panic("not a date") }

pub fn day_hours(text: Str) -> DayHours {
  DayHours.of(Hours.read(text) else panic("not hours")) else panic("not within a day")
}

// Takes the hours of each day, as in "8 8 8 8 6:30 0 0".
pub fn schedule_of(text: Str) -> Schedule {
  Schedule.of(text.split(' ').list().map(word => day_hours(word))) else panic("not seven days")
}

// Takes the days from Monday on, as in "8 7:30 off _ 9", where _ is left blank. A day's plan comes
// after an @, as in "_@0" or "half@2".
pub fn entries_of(text: Str) -> Entries {
  var entries = Entries {}
  for i, written in text.split(' ').list() {
    (word, planned) = written.cut('@')
    entries.days[i] = match word {
      "_" => DayEntry {}
      "off" => DayEntry { time_off: :whole_day }
      "half" => DayEntry { time_off: :half_day }
      else => DayEntry { worked: day_hours(word) }
    }

    if planned is some(length) { entries.days[i].planned = day_hours(length) }
  }

  entries
}

// What a form sends if it began with a blank week.
pub fn from_blank(entries: Entries) -> Edit<KeyedEntries> {
  Edit.of(Entries {}.keyed(), entries.keyed())
}

pub fn full_time(
  lead_id: Str,
  first_week: Str = "2027-02-01",
  week_limit: WeekLimit = 6,
  opening: Int = 0,
) -> NewAgreement {
  opening_balance = OpeningBalance.of(Hours { minutes: opening }) else panic("too large")
  NewAgreement {
    terms: Terms { lead_id, week_limit, first_week: day(first_week), opening_balance },
    schedule: schedule_of("8 8 8 8 8 0 0"),
  }
}

pub fn colleague(name: Str, role: Role = :employee) -> Colleague {
  (client, id) = invited(name, role)
  Colleague { client, id }
}

pub fn Colleague.hire(
  self,
  name: Str,
  first_week: Str = "2027-02-01",
  week_limit: WeekLimit = 6,
  opening: Int = 0,
) -> Colleague {
  employee = colleague(name)
  agreed = full_time(@id, first_week, week_limit: week_limit, opening: opening)
  @client.send(Server.agreements.set_up(employee.id, agreed))
  employee
}

// Lea leads Ann, who has had eight hours due on each weekday since February 1.
pub fn lea_and_ann() -> (Colleague, Colleague) {
  lea = colleague("Lea", :lead)
  ann = lea.hire("Ann")
  (lea, ann)
}

// The same two, but Ann's first week begins today. Two agreed weeks end on March 14.
pub fn starting_in_march(
  opening_hours: Int,
  minutes: Int = 0,
  week_limit: WeekLimit = 2,
) -> (Colleague, Colleague) {
  lea = colleague("Lea", :lead)
  ann = lea.hire("Ann", "2027-03-01", week_limit: week_limit, opening: opening_hours * 60 + minutes)
  (lea, ann)
}

pub fn Colleague.week(self, date: Str) -> ShownWeek {
  @client.send(Server.weeks.show(@id, day(date)))
}

pub fn Colleague.save(self, date: Str, hours: Str, intent: Intent = :keep) {
  @save_entries(date, entries_of(hours), intent: intent)
}

pub fn Colleague.save_entries(self, date: Str, entries: Entries, intent: Intent = :keep) {
  change = Edit.of(@week(date).entries.keyed(), entries.keyed())
  _ = @client.send(Server.weeks.save(day(date), change, intent))
}

pub fn Colleague.hand_in(self, date: Str, hours: Str) { @save(date, hours, :hand_in) }

pub fn Colleague.take_back(self, date: Str) {
  @client.send(Server.weeks.take_back(Seen.of(@week(date).version)))
}

pub fn Colleague.accept(self, employee: Colleague, date: Str) {
  week = @client.send(Server.weeks.show(employee.id, day(date)))
  @client.send(Server.reviews.accept(Seen.of(week.version)))
}

// Gets full-time weeks out of a later one's way, without moving the balance.
pub fn Colleague.accept_as_due(self, employee: Colleague, mondays: [Str]) {
  for monday in mondays {
    employee.hand_in(monday, "8 8 8 8 8")
    @accept(employee, monday)
  }
}

pub fn Colleague.send_back(self, employee: Colleague, date: Str) {
  week = @client.send(Server.weeks.show(employee.id, day(date)))
  @client.send(Server.reviews.send_back(Seen.of(week.version), "Is that right?"))
}

pub fn Colleague.reopen(self, employee: Colleague, date: Str) {
  week = @client.send(Server.weeks.show(employee.id, day(date)))
  @client.send(Server.reviews.reopen(Seen.of(week.version), "Is that right?"))
}

pub fn Colleague.ledger_of(self, employee: Colleague) -> Ledger {
  @client.send(Server.balances.show(employee.id)).accepted.ledger
}

// Reads a table, with a line for each row.
pub fn rows_of(tab: BrowserTab, columns: Int, within: Str = "main") -> List<Text> {
  var lines = List<Text>()
  cells = tab.texts(css("{within} tbody td, {within} tbody th"))
  for row in cells.chunks(columns) { lines.push(row.join(" | ")) }
  lines
}

// Reads "Balances" on a lead's first screen.
pub fn under_team(lead: Colleague) -> List<Text> {
  tab = lead.client.open_tab("/team")
  rows = rows_of(tab, 7, ".balances")
  tab.close()
  rows
}

// ## Reading a balance's screen

// The badge beside the heading. A week's screen has one too.
pub fn badge(tab: BrowserTab) -> Text { tab.texts(css("h1 .badge")).join(" | ") }

// The balance, the last crossing and the deadline, each followed by the line below it.
pub fn figures(tab: BrowserTab) -> Text { tab.texts(css(".figures dd")).join(" | ") }

// To read only some of them, pass "primary", "warning" or "danger".
pub fn notices(tab: BrowserTab, class: Str = "alert") -> List<Text> {
  tab.texts(css(".notices .{class}"))
}

// Whether a notice says that the deadline will move to a date such as "Mar 21", with no proviso.
pub fn promises(tab: BrowserTab, date: Str) -> Bool {
  notices(tab, "primary")
    == ["If the hours entered so far are accepted, the deadline will move to {date}, 2027."]
}

// These two read the way back to zero.
pub fn advice(tab: BrowserTab) -> Text { tab.texts(css(".way-back > p:not(.alert)")).join(" ") }

pub fn lengths(tab: BrowserTab) -> Text { tab.texts(css(".suggested-day b")).join(" ") }
