// Keeps README.md true. These tests follow its example, and meet some of its limits.
import test_tabs { css, open_tab }
import server/scenarios { checkpoint, wait }
import ../share/dates { days_after, weekday_names }
import ./account { mailed_code, sign_in_by_form, signed_in }
import ./main { play }
import ./office { badge, day, figures, notices, starting_in_march }
import ./people

with scenarios, test_tabs

test "the example ends at +1:30, on any day of the week" {
  set_time_limit(2m)
  play(() => {
    days_in = each(0..7)
    wait(24h * days_in)
    (admin, since) = (open_tab("/"), checkpoint())
    sign_in_by_form(admin, "admin", "a-password")
    admin.click("People")
    admin.type("Their name", "Ann")
    admin.type("Their email", "ann@example.com")
    admin.click("Invite")

    admin.click("Team")
    admin.click("Set up hours for Ann")
    admin.type("First week", "{days_after(day("2027-03-01"), days_in - 7)}")
    admin.click("Start flexible hours")

    ann = open_tab("/reset#{mailed_code("Ann", since)}", browser: "private")
    ann.type("Password", "a-password")
    ann.click("Set password")
    ann.click("Sign in with it")
    sign_in_by_form(ann, "ann", "a-password")

    ann.click("My hours")
    ann.click("Previous week")
    for i, hours in ["9", "8", "8", "8", "8:30"] { ann.type("Hours on {weekday_names[i]}", hours) }
    ann.click("Hand in")

    wait(4s)
    admin.click("Review Ann, Feb 22 – Feb 28")
    admin.click("Accept")
    expect admin.texts(css(".balances .signed")) == ["+1:30"]
    ann.click("My balance")
    expect badge(ann) == "On track"
    expect figures(ann).starts_with("+1:30 | Up to date | None yet | Counting from Feb 22 | Apr 18")
  })
}

test "hours on a whole day off are a surplus, and 7.30 is a decimal" {
  play(() => {
    (_, ann) = starting_in_march(0)
    tab = ann.client.open_tab("/weeks/{ann.id}/2027-03-01")
    tab.type("Hours on Monday", "7.30")
    tab.type("Time off on Monday", "Whole day")
    tab.click("Save")
    tab.click("My balance")
    expect tab.is_visible("This counts +7:18 that isn't accepted yet, for a balance of +7:18.")
  })
}

test "nothing asks for a planned day once its week is handed in" {
  play(() => {
    (_, ann) = starting_in_march(0)
    wait(96h)
    ann.hand_in("2027-03-01", "8 8 8 8 8 _@2")
    wait(72h)
    expect notices(ann.client.open_tab("/"), "warning") == []
  })
}

test "reopening a week can show a crossing that never happened" {
  play(() => {
    (lea, ann) = starting_in_march(2)
    wait(24h * 14)
    for (monday, hours) in [("2027-03-01", "11 8 8 8 8"), ("2027-03-08", "6 8 8 8 8")] {
      ann.hand_in(monday, hours)
      lea.accept(ann, monday)
    }

    expect lea.ledger_of(ann).last_crossing is none
    lea.reopen(ann, "2027-03-01")
    expect lea.ledger_of(ann).last_crossing == day("2027-03-14")
  })
}

test "inviting someone again gives them the form's role" {
  play(() => {
    admin = signed_in("admin")
    admin.send(Server.people.invite("Max", "max@example.com", :lead))
    tab = admin.open_tab("/people")
    tab.type("Their name", "Max")
    tab.type("Their email", "max@example.com")
    tab.click("Invite")
    expect tab.is_visible("max@example.com · employee, invited")
  })
}
