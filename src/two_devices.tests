// Ann has her first week open on a laptop and on a phone, on Wednesday, March 3.
import test_tabs { BrowserTab, css }
import server/scenarios { wait }
import ./main { play }
import ./office { Colleague, entries_of, starting_in_march }

with scenarios, test_tabs

fn open_on_both(ann: Colleague) -> (BrowserTab, BrowserTab) {
  address: Text = "/weeks/{ann.id}/2027-03-01"
  (ann.client.open_tab(address), ann.client.open_tab(address, browser: "phone"))
}

fn questions(tab: BrowserTab) -> List<Text> { tab.texts(css(".field-error:has(button)")) }

test "changes to different days are all kept, with nothing to choose" {
  play(() => {
    (_, ann) = starting_in_march(0)
    wait(48h)
    (laptop, phone) = open_on_both(ann)
    if each(false, true) { laptop.set_network(:offline) }
    laptop.type("Hours on Wednesday", "8")
    phone.type("Hours on Monday", "10")
    phone.type("Hours on Tuesday", "9:30")
    phone.type("Plan for Friday", "0")
    phone.click("Save")
    wait(4s)

    laptop.set_network(:ok)
    laptop.click("Save")
    expect not laptop.is_visible("Keep mine")
    laptop.click("Save")
    expect ann.week("2027-03-01").entries == entries_of("10 9:30 8 _ _@0")
    fields = ["Hours on Monday", "Hours on Tuesday", "Hours on Wednesday", "Plan for Friday"]
    expect fields.map(label => laptop.value(label)) == ["10:00", "9:30", "8:00", "0:00"]
  })
}

test "she chooses only for the entry that both devices changed, and is shown the other value" {
  play(() => {
    (_, ann) = starting_in_march(0)
    wait(48h)
    (laptop, phone) = open_on_both(ann)
    laptop.type("Hours on Monday", "9")
    laptop.type("Hours on Tuesday", "4")
    phone.type("Hours on Monday", "10")
    phone.type("Time off on Tuesday", "Half day")
    phone.click("Save")

    laptop.click("Save")
    expect questions(laptop)
      == ["This changed to “10:00” while you were editing. Keep mine Use theirs"]
    (choice, hours) = each(("Keep mine", "9 4"), ("Use theirs", "10 4"))
    laptop.click(choice)
    laptop.click("Save")
    var expected = entries_of(hours)
    expected.days[1].time_off = :half_day
    expect ann.week("2027-03-01").entries == expected
  })
}
