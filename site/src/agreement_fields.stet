// The fields that setting up an agreement and changing one have in common.
import editing { Draft }
import ../../share/dates { weekday_names }
import ../../share/hours { clock }
import ../../share/terms { Schedule, Terms }
import ../../src/people { Person }
import ./layout { Field }

pub view TermsFields(edit draft: Draft<Terms>, leads: [Person], is_start_fixed: Bool = false) {
  live fixed = "This is fixed while any week is accepted."

  <div class="terms-fields">
    <div class="field">
      <label>
        "Team lead"
        <select value={edit @draft.lead_id}>
          for lead in leads { <option value={lead.id}>{lead.name}</option> }
        </select>
      </label>
      <small class="muted">"They accept or return each week."</small>
    </div>
    <Field
      label="Weeks to get back to zero"
      hint="These start over at each crossing."
      inputmode="numeric"
      value={edit @draft.week_limit}
      required
    />
    <Field
      label="First week"
      hint={if is_start_fixed { @fixed } else { "Hours count from that week's Monday." }}
      type="date"
      value={edit @draft.first_week}
      disabled={is_start_fixed}
      required
    />
    <Field
      label="Opening balance"
      hint={if is_start_fixed { @fixed } else { "Hours brought along, such as 3:30 or -2:15." }}
      value={edit @draft.opening_balance}
      disabled={is_start_fixed}
      required
    />
  </div>
}

pub view ScheduleFields(edit draft: Draft<Schedule>) {
  live total = @draft.sum(day => day.value()?.minutes else 0)

  <div class="schedule-fields">
    for i, name in weekday_names key i { <Field label={name} value={edit @draft[i]} required/> }
  </div>
  <output class="muted">"That's {clock(@total)} hours a week."</output>
}
