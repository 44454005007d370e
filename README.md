# Back to Zero

A flexible hours sheet. People can run ahead or behind, as long as their balance touches or crosses zero within an agreed number of weeks.

Employees enter their days and hand in each week, and their team lead accepts or returns it. Each person gets a chart of their balance, its last crossing, the deadline for the next, and a suggested length for every remaining workday, in steps of five minutes from what's due. They can plan a day off or a shorter or longer day ahead, and the suggestion works around it. Leads see the weeks that are waiting, whose deadline is near, and what's planned for the next four weeks. NOTES.md has the rules.

## Starting it
It's written in Stet, and needs Node 22.15 or later. One test script needs Python 3.9 or later.

    ADMIN_EMAIL=you@example.com ADMIN_PASSWORD=a-long-password stet run --watch

1. Open http://127.0.0.1:8081, and sign in as that admin.
2. Under People, invite leads and employees. `stet run` prints the mail, with each one's link.
3. Under Team, set up each person's hours. To try it out, choose a first week a month or two ago.

People can also join by themselves, unless share/joining.stet says otherwise. Admins give roles, and can demote or disable each other.

`stet prove` checks the proofs, and `stet test --scripts` runs the tests. After changing a saved type, run `stet accept`.

## What's proved, and what's only tested
| Proved | Only tested |
|-|-|
| The balance that's sent to the balance's screen and the team's is the opening balance, plus what each saved week that's accepted comes to against the contracted hours that it was accepted with. The preview adds every hour that's entered in a draft or a handed-in week, from the first week on. A week that begins after today is left out, which can only happen if the server's clock is set back (src/balances.stet, src/team.stet, src/timesheet_rules.stet) | That the screen opens on the preview, each week's own totals, the balance on a week's form, and which date today is |
| Its days are those of accepted weeks alone, each once and in order, and none that has ended is missing. The preview also has those of handed-in weeks, and the days of drafts that have hours. In both, a day is a crossing exactly when it ends at zero, or on the other side of zero from where it began. The last crossing is the last of those (src/timesheet_rules.stet, share/balance.stet) | The chart |
| Each one's deadline is the agreed number of weeks after the last crossing, or from the first week's start if there's none. Overdue, Out of reach and Due soon follow NOTES.md's rules, and no workday up to the deadline is too far off to count (share/balance.stet, src/standing.stet, src/timesheet.stet) | Who and which plans are listed on a team's screen and in what order, and the counts of weeks that are waiting or behind |
| Two timesheets that differ only in their plans have the same balance, crossings and deadline, accepted or in the preview (src/timesheet_rules.stet) | That handing in takes the same hours whatever is planned, what "Fill blank days" types, and which planned day is said to need its hours |
| A suggestion, with the plans in it, adds up exactly to the balance that it's for. Each planned day keeps its length to the minute. It adds at most two hours to any other day, and never takes it the wrong way, below no work at all, or above ten hours or an hour over what's due, whichever is more (src/suggestion.stet, src/standing.stet) | The hours to aim for on a week's form, and that keeping to them meets the deadline as they're worked out afresh each day |
| The days with no plan change by whole steps of five minutes, whenever such steps can clear the balance on those days within the limits. Otherwise only one of them has odd minutes, unless none has room for another step. If a day has room for another step, no later one changes by more than it does, and no earlier one by over five minutes more (src/suggestion.stet, src/spread.stet) | That as few days as possible have odd minutes when none has room for another step, and which days those are |
| Its days are the remaining workdays, with none skipped and with what's due and planned on each. It ends on the last day up to the deadline by which it can come to exactly zero, and otherwise with the first week by which it can. There's none only if no such day or week comes within a year. The plans that are sent with it are just those that count (src/suggestion.stet, src/timesheet_rules.stet) | Looking up which contracted hours apply to a week, which the claims share with the code |
| If some way of working the remaining workdays keeps the plans and the limits, and touches or crosses zero by the deadline, then the balance is within reach, and the suggestion gets there in time too. That leaves out a balance with no suggestion, and a balance of zero whose suggestion has no days (src/suggestion_rules.stet) | The days that the advice counts, the day that it names, its warning, and which plans are listed as later ones |
| No mutation accepts a week, except for the revision and the contracted hours that were sent to it as seen. Accepting keeps both its hours and that contract, and changes no other week. A week is shown along with its own revision, and no mutation changes a week without making a new one (src/main.stet, src/reviews.stet, src/weeks.stet, src/state.stet) | That the page sends the revision that was opened, and that an unchanged week is accepted |
| No mutation accepts a week while an earlier one is in the way, reopens a disabled person's week, or moves the first week past a handed-in one. The search for a week in the way finds the earliest, and only if there is one (src/state.stet, src/timesheet.stet) | That the refusals and the screens name the right week, and that nothing else is refused |
| Only an admin can enable anyone, or delete a disabled invitee. Only their own lead or an admin can disable someone who has an agreement (src/people.stet, src/main.stet) | That those people can, which buttons People shows, and that a disabled invitee can't be invited again |
| Saving a week never stores hours for a day that hasn't come, or a new or changed plan for a day that's over (src/weeks.stet) | That what's saved is what was typed |
| In every mutation, only an employee changes their own hours and plans, and only in a draft or a returned week. Only their lead or an admin accepts or reopens a week or changes an agreement, and never their own (src/state.stet) | The roles' ranks, the rules' lookup of who someone's lead is, that fair requests succeed, the checks on dates and blank days, and the refusals' words |
| In every mutation, an accepted week changes only by being reopened, no week or history is lost, nobody grows their own week's history without end, and a balance's start stays fixed while a week is accepted (src/state.stet) | Crashes, restarts, lost replies and races. The gate tries each race in only a few orders, and `stet test src/reviews.tests --for 1m` tries many more |
| The queries for a balance, a week, an agreement and a team only give the accepted balance, a week's entries, the plans or the terms of the caller, or of someone whom they lead or are an admin over. Apart from the store's rules, only `access.find` opens saved hours (src/access.stet) | That nothing else in a reply or a refusal gives away a colleague's hours, and that someone who has left is refused everywhere |

These are checked at run time, and a change that breaks one isn't saved (src/state.stet):
- An agreement starts on a Monday. A week is saved under its employee and a Monday, and no accepted week is before the first week. A new release checks the saved rows too. It's proved that these checks keep all the rows that way, and the proofs of what the screens are sent rely on it.
- Only a lead can set someone else's name.

The proofs take Stet's store on trust, and say nothing of a call that panics. They go by accounts, so they can't tell that two are the same person. They stop at a query's result, so nothing about the page is proved. Its tests read back the figures, the tables and the chart, and src/balances.tests and src/standing.tests compare the server with plain models.

## Finding your way
- src/ is the server. Start with state.stet, sheet.stet and access.stet. timesheet_rules.stet and suggestion_rules.stet have the rules that a balance and a suggestion are proved to follow.
- share/ has the sums that the page needs too.
- site/ is the page, which starts in site/src/app.stet.

The page uses Stet's look, extra/data_table, and its tabs, dialog, toasts, tooltips, icons and avatars. Stet has no part for charts, so that's drawn here. These parts were left out:
- data_table's grid, since a week is one form that's checked and saved as a whole.
- combobox and menus, since each choice is among a few options.
- diff_view, which compares prose or code. A changed day is clearer as a sentence.

## Putting it online
Stet's pages are experimental, and `stet doc KNOWN.pages` lists their known bugs.

For a hosting service, run `stet release --verify --target x86_64-linux-gnu` and then `stet deploy docker`, which adds a Dockerfile and out/backup. Ship everything in out/, and give it these settings. `stet doc DEPLOY BACKUPS` has the rest.
- HOST=0.0.0.0 serves other machines, and PORT is 8080 by default. HOSTS lists the names that people call it by, separated by commas, such as notes.example.com or a router's nas.lan or nas.fritz.box. The server refuses any other, apart from an address or a local name such as localhost.
- STET_BEHIND_PROXY=https says that a proxy in front of it handles TLS. With no proxy, as on a local network, set it to `none`. Passwords and cookies then travel unencrypted.
- DATA is the folder that it saves in, which has to be on a disk that lasts. After the first start, set DATA_THERE=1, so that it won't start empty if that disk is missing. Back it up with `out/backup --from FOLDER --to NEW_FOLDER`, and never with cp.
- TZ is the workplace's time zone, such as Europe/Berlin, which decides when a day ends. The server won't start if the machine has no file for that zone. If TZ isn't set, it uses the machine's own zone.
- ADMIN_EMAIL and ADMIN_PASSWORD add an admin. Use an address that's yours, since its mail can reset the password. If no admin can sign in, a new address adds another.
- SMTP is the mail relay's HOST:PORT, and SMTP_LOGIN is user:password@HOST if it needs a login. MAIL_FROM is the sender's address, and SITE_URL is where a mail's links lead.
