// How far a week has got, as everyone sees it. A week of leave is saved as a draft, and
// `Timesheet.week` tells the two apart. A list of weeks sorts by status in this order.
pub table WeekStatus | is_editable: Bool | needs_handing_in: Bool | needs_accepting: Bool {
  draft              | true              | true                   | true
  handed_in          | false             | false                  | true
  returned           | true              | true                   | true
  accepted           | false             | false                  | false
  on_leave           | true              | false                  | false
}
