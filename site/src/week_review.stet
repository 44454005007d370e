// A lead's buttons for one week.
import calls { Seen }
import router
import widgets/dialog
import widgets/toasts
import ../../share/dates { weekday_names }
import ../../share/hours { clock }
import ../../share/week { days_of }
import ../../src/reviews { Reason }
import ../../src/weeks { ShownWeek }
import ./labels { WeekInTheWay, week_span }

// The screen follows the employee's changes, which a lead could easily miss. So a decision is
// always about the week as it was `opened`, until the lead says that they've seen the new one.
pub view Review(week: ShownWeek) {
  var opened = week
  var is_asking_why = false

  // allow(unchecked-edit): a refresh never changes `opened`, and only the lead's own click does.
  live seen = Seen.of(@opened.version)

  fn finish(outcome: Str) {
    toasts.show(
      "{outcome} {week.employee_name}'s week, {week_span(week.version.monday)}.",
      kind: :success,
    )
    router.push("/team")
  }

  if week.status is :handed_in | :accepted and week.version != @opened.version {
    <ChangeNotice opened={@opened} week={week} on.read={@opened = week}/>
  } else if week.status is :handed_in {
    <div class="row">
      <button class="end" on.click={@is_asking_why = true}>"Return…"</button>
      if week.in_the_way is some(monday) {
        <p><WeekInTheWay employee_id={week.version.employee_id} monday={monday}/></p>
      } else {
        <button
          class="primary"
          on.click={
            await Server.reviews.accept(@seen)
            finish("Accepted")
          }
        >
          "Accept"
        </button>
      }
    </div>
  } else if week.status is :accepted {
    <div class="row">
      <p class="muted">"Reopening takes this week out of the balance until it's accepted again."</p>
      <button class="end" on.click={@is_asking_why = true}>"Reopen…"</button>
    </div>
  } else {
    <p class="muted">"You can decide on this week once {week.employee_name} hands it in."</p>
  }

  if @is_asking_why and @opened.status is :accepted {
    <ReasonDialog
      verb="Reopen"
      on.close={@is_asking_why = false}
      on.send={
        await Server.reviews.reopen(@seen, value)
        finish("Reopened")
      }
    />
  } else if @is_asking_why {
    <ReasonDialog
      verb="Return"
      on.close={@is_asking_why = false}
      on.send={
        await Server.reviews.send_back(@seen, value)
        finish("Returned")
      }
    />
  }
}

view ChangeNotice(opened: ShownWeek, week: ShownWeek, on.read) {
  <div class="alert warning" role="alert">
    <div class="stack changes">
      <b>"This week changed after you opened it."</b>
      <ul>
        for i, name in weekday_names key i {
          (was, now) = (describe_day(opened, i), describe_day(week, i))
          if was != now { <li>"{name} was {was}, and is now {now}."</li> }
        }
        if opened.entries.note != week.entries.note { <li>"The note is different."</li> }
        if week.status is :accepted { <li>"It has been accepted."</li> }
      </ul>
      <div><button on.click={on.read()}>"I've seen the new version"</button></div>
    </div>
  </div>
}

fn describe_day(week: ShownWeek, index: Int) -> Text {
  day = days_of(week.version.monday, week.entries, week.version.schedule)[index]
  hours = "{clock(day.worked else 0)} of {clock(day.due)}"
  planned = week.entries.days[index].planned else return hours
  "{hours} with {planned} planned"
}

view ReasonDialog(verb: Str, on.send: Reason, on.close) {
  fn send(reason: Reason) { await on.send(reason) }

  <dialog.Dialog aria-label="{verb} this week" on.close={on.close()}>
    <form on.submit={await send(form)}>
      <h2>"{verb} this week"</h2>
      <label>"What needs changing?" <textarea name="reason" required autofocus></textarea></label>
      <footer>
        <button type="button" on.click={on.close()}>"Cancel"</button>
        <button class="primary">"{verb} week"</button>
      </footer>
    </form>
  </dialog.Dialog>
}
