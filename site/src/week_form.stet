// Where an employee enters a week's hours.
import editing { Draft }
import form_state
import router
import time { Date }
import extra/data_table
import widgets/toasts
import ../../share/dates { sunday_of, weekday_name }
import ../../share/hours { DayHours, Hours, clock }
import ../../share/week { DayEntry, Entries, KeyedEntries, TimeOff, days_of }
import ../../src/suggestion { SuggestedDay }
import ../../src/weeks { ShownWeek }
import ./day_table { CrossingKey, DayCell, Totals, day_columns, day_rows }

pub view WeekForm(week: ShownWeek) {
  var draft = Draft.of(week.entries.keyed())
  live monday = week.version.monday
  live typed = readable_part(@draft)
  live rows = day_rows(week, @typed)
  live table = data_table.table(@rows, row => "{row.date}", day_columns(with_plans: true))

  task keep_unsaved_hours {
    run while form_state.is_dirty("week")

    await router.ask_before_leaving("Leave without saving these hours?")
  }

  fn fill_blank_days() {
    for i, day in days_of(@monday, @typed, week.version.schedule) {
      is_blank = @draft.days[i].entry.worked.text().is_blank()
      if is_blank and day.is_expected() and day.date <= week.today {
        @draft.days[i].entry.worked.set(DayHours.of(Hours { minutes: day.planned else day.due }))
      }
    }
  }

  <form
    id="week"
    class="wide-form"
    edits={edit @draft}
    key="{@monday}"
    on.submit={
      await Server.weeks.save(@monday, form)
      toasts.show("Your hours are saved.", kind: :success)
    }
  >
    <Totals week={week} entries={@typed}/>
    <data_table.Table table={@table} label="Days" class="days editable" cards={false}>
      view cell(row, field) {
        match field {
          // allow(old-index): the seven days never move.
          "worked" => <HoursField
            hours={edit @draft.days[row.index].entry.worked}
            saved={week.entries.days[row.index].worked}
            date={row.date}
            suggestion={week.suggestions}
          />
          // allow(old-index): the seven days never move.
          "planned" => <PlanField
            length={edit @draft.days[row.index].entry.planned}
            saved={week.entries.days[row.index].planned}
            date={row.date}
            today={week.today}
          />
          // allow(old-index): the seven days never move.
          "time_off" => <TimeOffField
            time_off={edit @draft.days[row.index].entry.time_off}
            date={row.date}
          />
          else => <DayCell row={row} field={field}/>
        }
      }
    </data_table.Table>
    <CrossingKey rows={@rows}/>
    <small class="muted">
      "Type hours as 7:30 or 7.5. Time off is for holidays and sickness, so enter 0 for a day that you take from your balance."
      if sunday_of(@monday) >= week.today {
        " To take one later, or to work a shorter or longer day, plan its length ahead."
      }
      if not week.suggestions.is_empty() {
        " What to aim for counts your saved hours as if they were accepted, except in returned weeks."
      }
    </small>
    <label>"Note for your lead" <textarea value={edit @draft.note}></textarea></label>
    if week.entries.note.is_blank() {
      <TheirsIsBlank/>
    } else {
      <small class="their-value note">"Theirs reads: {week.entries.note}"</small>
    }
    <footer>
      <button type="button" class="ghost" on.click={fill_blank_days()}>
        if @typed.has_plans() { "Fill blank days" } else { "Fill blank days as due" }
      </button>
      <button name="intent" value="keep">"Save"</button>
      <button name="intent" value="hand_in" class="primary">"Hand in"</button>
    </footer>
  </form>
}

view HoursField(
  edit hours: Draft<DayHours?>,
  saved: DayHours?,
  date: Date,
  suggestion: [SuggestedDay],
) {
  <div class="hours-field">
    <input aria-label="Hours on {weekday_name(date)}" autocomplete="off" value={edit @hours}/>
    if saved is none { <TheirsIsBlank/> }
    if suggestion.first_where(it => it.date == date) is some(day) {
      <small class="suggested muted">"Aim for {clock(day.due + day.change)}"</small>
    }
  </div>
}

// A plan that was typed before midnight keeps its field too, or it could never be cleared.
view PlanField(edit length: Draft<DayHours?>, saved: DayHours?, date: Date, today: Date) {
  if date >= today or saved is not none or not @length.text().is_empty() {
    <div class="hours-field">
      <input
        aria-label="Plan for {weekday_name(date)}"
        placeholder="No plan"
        autocomplete="off"
        value={edit @length}
      />
      if saved is none { <TheirsIsBlank/> }
    </div>
  }
}

// When the form asks which value to keep, it leaves out a blank and cuts a long note short. The
// style sheet shows `.their-value` only under that question.
view TheirsIsBlank() { <small class="their-value">"Theirs is blank."</small> }

view TimeOffField(edit time_off: Draft<TimeOff>, date: Date) {
  <select aria-label="Time off on {weekday_name(date)}" value={edit @time_off}>
    for choice in TimeOff.all { <option value={choice.name}>{choice.label}</option> }
  </select>
}

// The totals follow the typing, and take hours that can't be read yet for a blank.
fn readable_part(draft: Draft<KeyedEntries>) -> Entries {
  var entries = Entries {}
  for i, day in draft.days {
    entries.days[i] = DayEntry {
      worked: day.entry.worked.value(),
      time_off: day.entry.time_off.value() else :no_time_off,
      planned: day.entry.planned.value(),
    }
  }

  entries
}
