// Where a lead sets up someone's flexible hours, or changes them.
import calls
import editing { Draft }
import locale
import router
import time { Date }
import widgets/toasts
import ../../share/hours { Hours, clock }
import ../../share/terms { ScheduleChange, Terms, weekly_minutes }
import ../../src/agreements { Agreed, NewAgreement }
import ../../src/navigation
import ../../src/people { Person }
import ./agreement_fields { ScheduleFields, TermsFields }
import ./layout { Field, Shell }

view AgreementScreen(id: Text) at "/team/{id}/agreement" in Shell {
  live shown = await Server.agreements.show(id)
  live everyone = await Server.people.list()
  live me = await Server.navigation.show()
  live leads =
    @everyone.filter(it => (it.can_lead and it.id != id) or it.id == @shown.agreed?.terms.lead_id)

  <title>"{@shown.name}'s agreement"</title>
  <header>
    <hgroup>
      <h1>"{@shown.name}'s agreement"</h1>
      <p>"The hours that are due, and how long the balance may stay away from zero."</p>
    </hgroup>
    if @shown.agreed is not none { <a class="button" href="/team/{id}">"See the balance"</a> }
  </header>
  if @shown.agreed is some(agreed) {
    <TermsForm id={id} saved={agreed.terms} leads={@leads} is_start_fixed={@shown.is_start_fixed}/>
    <ScheduleForm id={id} agreed={agreed}/>
  } else {
    <SetUpForm id={id} usual={usual_agreement(@me.user_id, @shown.today)} leads={@leads}/>
  }
}

fn usual_agreement(lead_id: Str, today: Date) -> NewAgreement {
  (workday, nothing) = (Hours { minutes: 480 }, Hours { minutes: 0 })
  NewAgreement {
    terms: Terms { lead_id, week_limit: 8, first_week: today.monday(), opening_balance: nothing },
    schedule: [workday, workday, workday, workday, workday, nothing, nothing],
  }
}

view SetUpForm(id: Text, usual: NewAgreement, leads: [Person]) {
  var draft = Draft<NewAgreement>.blank().preset((edit new) => new.set(usual))

  <form
    class="card wide-form"
    edits={edit @draft}
    key={id}
    on.submit={
      await Server.agreements.set_up(id, form)
      toasts.show("Their hours are set up.", kind: :success)
      router.push("/team")
    }
  >
    <h2>"Terms"</h2>
    <TermsFields draft={edit @draft.terms} leads={leads}/>
    <h2>"Contracted hours"</h2>
    <ScheduleFields draft={edit @draft.schedule}/>
    <footer><button class="primary">"Start flexible hours"</button></footer>
  </form>
}

view TermsForm(id: Text, saved: Terms, leads: [Person], is_start_fixed: Bool) {
  var draft = Draft.of(saved)

  <form
    class="card wide-form"
    edits={edit @draft}
    key={id}
    on.submit={
      // Whoever hands someone over can no longer see this screen.
      is_handover = @draft.lead_id.value() != saved.lead_id
      await Server.agreements.change_terms(id, form)
      toasts.show("The terms are saved.", kind: :success)
      if is_handover { router.push("/team") }
    }
  >
    <h2>"Terms"</h2>
    <TermsFields draft={edit @draft} leads={leads} is_start_fixed={is_start_fixed}/>
    <footer><button class="primary">"Save terms"</button></footer>
  </form>
}

view ScheduleForm(id: Text, agreed: Agreed) {
  live decision = calls.deciding_on(agreed)

  // allow(unchecked-edit): this adds a schedule, and `decision` catches anyone else's change.
  var draft = Draft.of((agreed.schedules.last() else panic("there's always a first")).schedule)

  <form
    class="card wide-form"
    edits={edit @draft}
    key={id}
    on.submit={
      await Server.agreements.change_schedule(id, @decision.seen, form)
      form.reset()
      toasts.show("The contracted hours are saved.", kind: :success)
    }
  >
    <h2>"Contracted hours"</h2>
    <ul class="list">
      for change in agreed.schedules key "{change.from_week}" { <ScheduleLine change={change}/> }
    </ul>
    <h3>"Change them"</h3>
    <ScheduleFields draft={edit @draft}/>
    <div class="short-form">
      <Field
        label="From the week of"
        hint="This replaces any hours that were to start then or later."
        name="from_week"
        type="date"
        required
      />
    </div>
    <footer><button>"Change hours"</button></footer>
  </form>
}

view ScheduleLine(change: ScheduleChange) {
  <li>
    <div>
      <b>"From {locale.date(change.from_week)}"</b>
      <small>{change.schedule.map(day => "{day}").join(" · ")}</small>
    </div>
    <span>"{clock(weekly_minutes(change.schedule))} a week"</span>
  </li>
}
