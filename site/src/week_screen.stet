// One week, for its employee to fill in or for their lead to decide on.
import calls
import icons { Icon }
import locale
import time { Date }
import extra/data_table
import ../../share/week { DayEntry }
import ../../src/sheet { Step }
import ../../src/weeks { HistoryLine, ShownWeek }
import ./day_table { CrossingKey, DayCell, Totals, day_columns, day_rows }
import ./labels { StatusBadge, week_span }
import ./layout { Shell }
import ./week_form { WeekForm }
import ./week_review { Review }

view WeekScreen(id: Text, date: Date) at "/weeks/{id}/{date}" in Shell {
  live week = await Server.weeks.show(id, date)

  <title>"{@week.employee_name}, {week_span(@week.version.monday)}"</title>
  <WeekHeader week={@week}/>
  if @week.status is :returned and @week.history.last() is some(line) {
    <p class="alert warning">"{line.name} {what_they_did(line.step)}: “{line.reason}”"</p>
  }
  if @week.is_own and @week.status.is_editable {
    <WeekForm week={@week}/>
  } else {
    <EnteredWeek week={@week}/>
    if not @week.is_own { <Review week={@week}/> }
    if @week.is_own and @week.status is :handed_in { <TakeBack week={@week}/> }
  }
  if not @week.history.is_empty() { <History lines={@week.history}/> }
}

view WeekHeader(week: ShownWeek) {
  live id = week.version.employee_id
  live numbered = week.version.monday.iso_week()

  <header class="week-header">
    <hgroup>
      <h1 class="row">{week_span(week.version.monday)}<StatusBadge status={week.status}/></h1>
      <p>
        if not week.is_own { <a href="/team/{@id}">{week.employee_name}</a>" · " }
        "Week {@numbered.1} of {@numbered.0}"
      </p>
    </hgroup>
    <div class="row week-steps">
      if week.previous is some(monday) {
        <a
          class="button icon"
          href="/weeks/{@id}/{monday}"
          aria-label="Previous week"
          data-tip="Previous week"
        >
          <Icon name={icons.chevron_left}/>
        </a>
      }
      if week.next is some(monday) {
        <a
          class="button icon"
          href="/weeks/{@id}/{monday}"
          aria-label="Next week"
          data-tip="Next week"
        >
          <Icon name={icons.chevron_right}/>
        </a>
      }
    </div>
  </header>
}

view EnteredWeek(week: ShownWeek) {
  live rows = day_rows(week, week.entries)
  live table = data_table.table(@rows, row => "{row.date}", day_columns())

  <Totals week={week} entries={week.entries}/>
  <data_table.Table table={@table} label="Days" class="days" cards={false}>
    view cell(row, field) {
      entry = week.entries.days[row.index]
      match field {
        "worked" => <DayHoursAndPlan entry={entry}/>
        "time_off" => if entry.time_off is not :no_time_off {
          <span class="badge">{entry.time_off.label}</span>
        }
        else => <DayCell row={row} field={field}/>
      }
    }
  </data_table.Table>
  <CrossingKey rows={@rows}/>
  if not week.entries.note.is_blank() {
    <p class="note"><b>"{week.employee_name}'s note: "</b>{week.entries.note}</p>
  }
}

// A phone has no room for another column, so the plan goes below the hours.
view DayHoursAndPlan(entry: DayEntry) {
  if entry.worked is some(hours) { "{hours}" } else { "–" }
  if entry.planned is some(length) { " "<small class="plan muted">"Planned {length}"</small> }
}

view TakeBack(week: ShownWeek) {
  live decision = calls.deciding_on(week.version)

  <div class="row">
    <p class="muted">"This week moves your balance once your lead accepts it."</p>
    <button class="end" on.click={await Server.weeks.take_back(@decision.seen)}>
      "Take back to edit"
    </button>
  </div>
}

table what_they_did(step: Step) -> Str {
  :handed_in  => "handed it in"
  :taken_back => "took it back"
  :accepted   => "accepted it"
  :returned   => "returned it"
  :reopened   => "reopened it"
}

view History(lines: [HistoryLine]) {
  <section>
    <h2>"History"</h2>
    <ul class="list history">
      for i, line in lines key i {
        <li>
          <div>
            <b>"{line.name} {what_they_did(line.step)}"</b>
            if not line.reason.is_empty() { <small>"“{line.reason}”"</small> }
          </div>
          <small class="muted">{locale.date_time(line.at)}</small>
        </li>
      }
    </ul>
  </section>
}
