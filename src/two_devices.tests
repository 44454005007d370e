// Ann has her first week open on a laptop and on a phone.
import test_tabs { BrowserTab, css }
import server/scenarios { wait }
import ../share/dates { weekday_names }
import ../share/week { Entries, Note }
import ./main { play }
import ./office { Colleague, day_hours, entries_of, starting_in_march }

with scenarios, test_tabs

fn open_on_both(ann: Colleague) -> (BrowserTab, BrowserTab) {
  address: Text = "/weeks/{ann.id}/2027-03-01"
  (ann.client.open_tab(address), ann.client.open_tab(address, browser: "phone"))
}

fn questions(tab: BrowserTab) -> List<Text> { tab.texts(css(".field-error:has(button)")) }

test "changes to different days are all kept, with nothing to choose" {
  play(() => {
    (_, ann) = starting_in_march(0)
    wait(48h)
    (laptop, phone) = open_on_both(ann)
    if each(false, true) { laptop.set_network(:offline) }
    laptop.type("Hours on Wednesday", "8")
    phone.type("Hours on Monday", "10")
    phone.type("Hours on Tuesday", "9:30")
    phone.type("Plan for Friday", "0")
    phone.click("Save")
    wait(4s)

    laptop.set_network(:ok)
    laptop.click("Save")
    expect not laptop.is_visible("Keep mine")
    laptop.click("Save")
    expect ann.week("2027-03-01").entries == entries_of("10 9:30 8 _ _@0")
    fields = ["Hours on Monday", "Hours on Tuesday", "Hours on Wednesday", "Plan for Friday"]
    expect fields.map(label => laptop.value(label)) == ["10:00", "9:30", "8:00", "0:00"]
  })
}

test "she chooses only for the entry that both devices changed, and is shown the other value" {
  play(() => {
    (_, ann) = starting_in_march(0)
    wait(48h)
    (laptop, phone) = open_on_both(ann)
    laptop.type("Hours on Monday", "9")
    laptop.type("Hours on Tuesday", "4")
    phone.type("Hours on Monday", "10")
    phone.type("Time off on Tuesday", "Half day")
    phone.click("Save")

    laptop.click("Save")
    expect questions(laptop)
      == ["This changed to “10:00” while you were editing. Keep mine Use theirs"]
    (choice, hours) = each(("Keep mine", "9 4"), ("Use theirs", "10 4"))
    laptop.click(choice)
    laptop.click("Save")
    var expected = entries_of(hours)
    expected.days[1].time_off = :half_day
    expect ann.week("2027-03-01").entries == expected
  })
}

test "she's told that the other device cleared an entry, and shown all of its note" {
  set_time_limit(2m)
  play(() => {
    (_, ann) = starting_in_march(0)
    ann.save("2027-03-01", "8 _@4")
    (laptop, phone) = open_on_both(ann)
    long_note = "x".repeat(499) + "!"
    for (label, mine, theirs) in [
      ("Hours on Monday", "9", ""),
      ("Plan for Tuesday", "5", ""),
      ("Note for your lead", "Mine", long_note[..]),
    ] {
      laptop.type(label, mine)
      phone.type(label, theirs)
    }

    phone.click("Save")
    wait(4s)
    expect laptop.texts(css(".their-value")) == []
    laptop.click("Save")
    expect laptop.texts(css(".their-value"))
      == ["Theirs is blank.", "Theirs is blank.", "Theirs reads: {long_note}"]
  })
}

test "handing in keeps the other device's entries, and stops once to show them" {
  play(() => {
    (_, ann) = starting_in_march(0)
    wait(96h)
    laptop = ann.client.open_tab("/weeks/{ann.id}/2027-03-01")
    if each(false, true) { laptop.set_network(:offline) }
    for name in ["Wednesday", "Thursday", "Friday"] { laptop.type("Hours on {name}", "8") }
    ann.save("2027-03-01", "10 off")
    wait(4s)

    laptop.set_network(:ok)
    laptop.click("Hand in")
    expect laptop.value("Hours on Monday") == "10:00" and questions(laptop) == []
    laptop.click("Hand in")
    week = ann.week("2027-03-01")
    expect week.status is :handed_in and week.entries == entries_of("10 off 8 8 8")
  })
}

test "a save that's on its way doesn't undo one that overtakes it" {
  play(() => {
    (_, ann) = starting_in_march(0)
    wait(48h)
    (laptop, phone) = open_on_both(ann)
    laptop.type("Hours on Wednesday", "8")
    laptop.set_network(
      each(:late_request(5s), :late_reply(5s), :lost_reply(1)),
      only: "/_calls/weeks/save",
    )
    laptop.click("Save")
    phone.type("Hours on Monday", "10")
    for _ in 0..2 { phone.click("Save") }
    wait(20s)
    laptop.click("Save")
    expect ann.week("2027-03-01").entries == entries_of("10 _ 8")
  })
}

test "typing that comes back after a reload doesn't undo the other device's entries" {
  play(() => {
    (_, ann) = starting_in_march(0)
    wait(48h)
    laptop = ann.client.open_tab("/weeks/{ann.id}/2027-03-01")
    laptop.set_allowed(:dialogs, true)
    laptop.type("Hours on Wednesday", "8")
    ann.save("2027-03-01", "10 off")
    laptop.reload()
    for _ in 0..2 { laptop.click("Save") }
    expect ann.week("2027-03-01").entries == entries_of("10 off 8")
  })
}

test "she's asked again if the entry changes once more after she has chosen" {
  play(() => {
    (_, ann) = starting_in_march(0)
    laptop = ann.client.open_tab("/weeks/{ann.id}/2027-03-01")
    laptop.type("Hours on Monday", "9")
    for hours in ["10:00", "11:00"] {
      ann.save("2027-03-01", hours)
      laptop.click("Save")
      expect questions(laptop)
        == ["This changed to “{hours}” while you were editing. Keep mine Use theirs"]
      laptop.click("Keep mine")
    }

    laptop.click("Save")
    expect ann.week("2027-03-01").entries == entries_of("9")
  })
}

// ## Any entries

type Entry = hours(Int) | plan(Int) | time_off(Int) | note

// All that can be given a value on a Friday.
fn all_entries() -> List<Entry> {
  var entries: List<Entry> = [:note]
  for i in 0..7 {
    if i <= 4 { entries.push(:hours(i)) }
    if i >= 4 { entries.push(:plan(i)) }
    entries.push(:time_off(i))
  }

  entries
}

type Value = blank | first | second

table Entry.text(self, value: Value) -> Str {
  :time_off(_) | :blank  => "None"
  :time_off(_) | :first  => "Half day"
  :time_off(_) | :second => "Whole day"
  _            | :blank  => ""
  _            | :first  => "0:00"
  _            | :second => "9:30"
}

fn Entry.label(self) -> Text {
  match self {
    :hours(i) => "Hours on {weekday_names[i]}"
    :plan(i) => "Plan for {weekday_names[i]}"
    :time_off(i) => "Time off on {weekday_names[i]}"
    :note => "Note for your lead"
  }
}

// There's a value for each of `all_entries`.
fn week_with(values: [Value]) -> Entries {
  var week = Entries {}
  for at, entry in all_entries() {
    if values[at] is :blank { continue }
    text = entry.text(values[at])
    match entry {
      :hours(i) => week.days[i].worked = day_hours(text)
      :plan(i) => week.days[i].planned = day_hours(text)
      :time_off(i) => week.days[i].time_off = if values[at] is :first {
        :half_day
      } else {
        :whole_day
      }
      :note => week.note = Note.of(text) else panic("it's short")
    }
  }

  week
}

fn Entry.question(self) -> Text {
  field: Text = if self is :note { "label:has(textarea)" } else { "[aria-label='{@label()}']" }
  "{field} + .field-error"
}

// What an entry was at first, and what each device then has in its field.
data Story { saved: Value, on_laptop: Value, on_phone: Value, keeps_mine: Bool }

fn Story.is_clash(self) -> Bool {
  @on_laptop != @saved and @on_phone != @saved and @on_laptop != @on_phone
}

fn Story.ending(self) -> Value {
  if @on_laptop == @saved or (@is_clash() and not @keeps_mine) { @on_phone } else { @on_laptop }
}

test "every change from either device is kept, and she chooses just where they differ" (
  stories: [Story; 16],
  is_offline: Bool,
) {
  set_time_limit(5m)
  play(() => {
    (_, ann) = starting_in_march(0)
    wait(96h)
    ann.save_entries("2027-03-01", week_with(stories.map(story => story.saved)))
    (laptop, entries) = (ann.client.open_tab("/weeks/{ann.id}/2027-03-01"), all_entries())
    if is_offline { laptop.set_network(:offline) }
    for i, story in stories {
      if story.on_laptop != story.saved {
        laptop.type(entries[i].label(), entries[i].text(story.on_laptop))
      }
    }

    ann.save_entries("2027-03-01", week_with(stories.map(story => story.on_phone)))
    wait(4s)
    laptop.set_network(:ok)
    laptop.click("Save")
    expect laptop.count("Keep mine") == stories.count(story => story.is_clash())
    for i, entry in entries {
      (story, question) = (stories[i], entry.question())
      if not story.is_clash() { continue }
      theirs = entry.text(story.on_phone)
      if theirs.is_empty() {
        expect laptop.texts(css("{question} + .their-value")) == ["Theirs is blank."]
      } else {
        expect laptop.has_text(css(question), "“{theirs}”")
      }

      choice = if story.keeps_mine { "Keep mine" } else { "Use theirs" }
      laptop.click(css("{question} button", text: choice))
    }

    laptop.click("Save")
    expect ann.week("2027-03-01").entries == week_with(stories.map(story => story.ending()))
  })
}
