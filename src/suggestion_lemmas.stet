// Steps of the suggestion's proofs.
part of suggestion

spec fn Reach.adds_up(self, balance: Int, workdays: [Workday]) -> Bool {
  @workday_count <= workdays.size
    and @lowest == balance + workdays[..@workday_count].sum(least_change)
    and @highest == balance + workdays[..@workday_count].sum(most_change)
}

spec fn Reach.is_for_its_date(self, balance: Int, workdays: [Workday]) -> Bool {
  are_up_to(workdays, @workday_count, @date)
    and @lowest == lowest_on(balance, workdays, @date)
    and @highest == highest_on(balance, workdays, @date)
}

proof fn sums_up_to(balance: Int, workdays: [Workday], count: Int, date: Date) {
  require 0 <= count <= workdays.size and are_up_to(workdays, count, date)
  claim lowest_on(balance, workdays, date) == balance + workdays[..count].sum(least_change)
  claim highest_on(balance, workdays, date) == balance + workdays[..count].sum(most_change)
}

proof fn stays_in_reach(balance: Int, workdays: [Workday], changes: [Int], count: Int) {
  require are_in_order(workdays) and is_allowed(changes, workdays) and 0 < count <= changes.size

  spec date = workdays[count - 1].date
  claim lowest_on(balance, workdays, date)
    <= balance + changes[..count].sum()
    <= highest_on(balance, workdays, date)
}
