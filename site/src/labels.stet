// How figures, weeks and states are put into words, the same way on every screen.
import locale
import time { Date }
import ../../share/dates { sunday_of }
import ../../share/hours { signed }
import ../../share/week_status { WeekStatus }
import ../../src/standing { Outlook }

pub fn short_date(date: Date) -> Text { locale.date(date, :month_and_day) }

pub fn week_span(monday: Date) -> Text { "{short_date(monday)} – {short_date(sunday_of(monday))}" }

// A balance or a difference, in the color of its side of zero.
pub view Signed(minutes: Int) {
  <span class="signed" class.surplus={minutes > 0} class.shortfall={minutes < 0}>
    {signed(minutes)}
  </span>
}

pub view WeekInTheWay(employee_id: Text, monday: Date) {
  <a href="/weeks/{employee_id}/{monday}">"The week of {short_date(monday)}"</a>
  " has to be accepted first."
}

pub view StatusBadge(status: WeekStatus) {
  match status {
    :draft => <span class="badge">"Not handed in"</span>
    :handed_in => <span class="badge primary">"Handed in"</span>
    :returned => <span class="badge warning">"Returned"</span>
    :accepted => <span class="badge success">"Accepted"</span>
    :on_leave => <span class="badge">"On leave"</span>
  }
}

pub view OutlookBadge(outlook: Outlook) {
  match outlook {
    :overdue => <span class="badge danger">"Overdue"</span>
    :out_of_reach => <span class="badge danger">"Out of reach"</span>
    :due_soon => <span class="badge warning">"Due soon"</span>
    :on_track => <span class="badge">"On track"</span>
    :at_zero => <span class="badge success">"At zero"</span>
  }
}
