import test_tabs { css }
import server/scenarios { becomes_true, wait }
import ./main { play }
import ./office { Colleague, lea_and_ann }

with scenarios, test_tabs

fn hand_in_again(employee: Colleague, hours: Str) {
  employee.take_back("2027-02-01")
  employee.hand_in("2027-02-01", hours)
}

test "a week goes back and forth between two screens until it's accepted" {
  play(() => {
    (lea, ann) = lea_and_ann()
    (leas, anns) = (lea.client.open_tab("/team"), ann.client.open_tab("/weeks/{ann.id}/2027-02-01"))
    anns.type("Hours on Friday", "18")
    anns.type("Note for your lead", "Release week")
    anns.click("Fill blank days as due")
    anns.click("Hand in")
    expect not anns.is_visible("Accept")

    wait(4s)
    leas.click("Review Ann, Feb 1 – Feb 7")
    expect leas.is_visible("Ann's note: Release week") and not leas.is_visible("Take back to edit")
    leas.click("Return…")
    leas.type("What needs changing?", " ")
    leas.click("Return week")
    expect leas.is_visible("Say why, in up to 500 characters.")
    leas.type("What needs changing?", "Was Friday that long?")
    leas.click("Return week")

    wait(4s)
    expect anns.is_visible("Lea returned it: “Was Friday that long?”")
    anns.type("Hours on Friday", "10")
    anns.click("Hand in")

    wait(4s)
    leas.click("Review Ann, Feb 1 – Feb 7")
    leas.click("Accept")
    expect leas.is_visible("Nothing is waiting for you.") and leas.is_visible("+2:00")
    expect becomes_true(4s, () => anns.is_visible("Accepted"))
  })
}

test "a lead is shown what changed after they opened a week, before they can accept it" {
  play(() => {
    (lea, ann) = lea_and_ann()
    ann.hand_in("2027-02-01", "8 8 8 8 8")
    tab = lea.client.open_tab("/weeks/{ann.id}/2027-02-01")
    hand_in_again(ann, "8 12 8 8 off")

    wait(4s)
    expect not tab.is_visible("Accept")
    expect tab.texts(css(".changes li")) == [
      "Tuesday was 8:00 of 8:00, and is now 12:00 of 8:00.",
      "Friday was 8:00 of 8:00, and is now 0:00 of 0:00.",
    ]
    tab.click("I've seen the new version")
    tab.click("Accept")
    expect ann.week("2027-02-01").status is :accepted
  })
}

test "an Accept that a change overtakes is refused" {
  play(() => {
    (lea, ann) = lea_and_ann()
    ann.hand_in("2027-02-01", "8 8 8 8 8")
    tab = lea.client.open_tab("/weeks/{ann.id}/2027-02-01")
    tab.set_network(:late_request(2s))
    tab.click("Accept")
    hand_in_again(ann, "8 12 8 8 8")
    expect becomes_true(5s, () => tab.has_text(css("body"), "Look at it again before you decide."))
    expect ann.week("2027-02-01").status is :handed_in
  })
}

test "a week that changes while a lead writes their reason isn't returned" {
  play(() => {
    (lea, ann) = lea_and_ann()
    ann.hand_in("2027-02-01", "8 8 8 8 18")
    tab = lea.client.open_tab("/weeks/{ann.id}/2027-02-01")
    tab.click("Return…")
    tab.type("What needs changing?", "Friday?")
    hand_in_again(ann, "8 8 8 8 8")
    wait(4s)
    tab.click("Return week")
    expect tab.has_text(css("dialog"), "This week changed after you opened it.")
    expect ann.week("2027-02-01").status is :handed_in
  })
}

test "a week's row and its screen name the week in its way, until that one is accepted" {
  play(() => {
    (lea, ann) = lea_and_ann()
    ann.save("2027-02-01", "0 0 0 0 0")
    ann.hand_in("2027-02-08", "8 8 8 8 8")
    notice = "The week of Feb 1 has to be accepted first."
    tab = lea.client.open_tab("/team")
    expect tab.has_text(css(".waiting li"), notice)
    tab.click("Review Ann, Feb 8 – Feb 14")
    expect tab.is_visible(notice) and tab.is_visible("Return…") and not tab.is_visible("Accept")
    expect tab.attribute("The week of Feb 1", "href") == "/weeks/{ann.id}/2027-02-01"

    ann.hand_in("2027-02-01", "0 0 0 0 0")
    lea.accept(ann, "2027-02-01")
    wait(4s)
    expect not tab.is_visible(notice)
    tab.click("Accept")
    expect tab.texts(css(".balances .signed")) == ["−40:00"]
  })
}

test "reopening a week takes it out of the balance" {
  play(() => {
    (lea, ann) = lea_and_ann()
    ann.hand_in("2027-02-01", "8 8 8 8 9")
    lea.accept(ann, "2027-02-01")
    tab = lea.client.open_tab("/weeks/{ann.id}/2027-02-01")
    tab.click("Reopen…")
    tab.type("What needs changing?", "Monday was a holiday.")
    tab.click("Reopen week")
    expect tab.texts(css(".balances .signed")) == ["0:00"]
  })
}
