# Back to Zero

A flexible hours sheet. People can run ahead or behind, as long as their balance touches or crosses zero within an agreed number of weeks.

Employees enter their days and hand in each week, and their team lead accepts or returns it. Each person gets a chart of their balance, its last crossing, the deadline for the next, and a suggested length for every remaining workday, in steps of five minutes from what's due. They can plan a day off or a shorter or longer day ahead, and the suggestion works around it. Leads see the weeks that are waiting, whose deadline is near, and what's planned for the next four weeks. NOTES.md has the rules.

## Starting it
It's written in Stet, and needs Node 22.15 or later. One test script needs Python 3.9 or later.

    ADMIN_EMAIL=you@example.com ADMIN_PASSWORD=a-long-password stet run --watch

1. Open http://127.0.0.1:8081, and sign in as that admin.
2. Under People, invite leads and employees. `stet run` prints the mail, with each one's link.
3. Under Team, set up each person's hours. To try it out, choose a first week a month or two ago.

People can also join by themselves, unless share/joining.stet says otherwise. Admins give roles, and can demote or disable each other.

`stet prove` checks the proofs, and `stet test --scripts` runs the tests. After changing a saved type, run `stet accept`.

## What's proved, and what's only tested
The proofs are about what the server saves and sends. Nothing about the page is proved, though its tests read back the figures, the tables and the chart. These gaps apply to everything below:
- The proofs share three things with the code, so those are only tested: which date today is, which contracted hours apply to a week, and how the roles rank.
- Where it says that something is refused, it's only tested that fair requests succeed, and that a refusal gives the right reason.
- Crashes, restarts, lost replies and races are only tested. The gate tries each race in a few orders, and `stet test src/reviews.tests --for 1m` tries many more.
- The proofs take Stet's store on trust, and say nothing of a call that panics. They can't tell that two accounts are the same person.

### The balance
Each person has an accepted balance, and a *preview* that also counts the hours that aren't accepted yet. The claims are in src/timesheet_rules.stet, share/balance.stet, src/standing.stet, src/balances.stet and src/team.stet. Tests also compare the server with plain models.

| Proved | Only tested |
|-|-|
| The balance is the opening balance plus each accepted week's difference, against the contracted hours that it was accepted with. An employee and their lead are sent the same one. If the server's clock is set back, a week that then hasn't begun is left out | Each week's own totals, and the balance on a week's form |
| The preview adds every hour in a draft or a handed-in week, from the first week on. It leaves out returned weeks | That the screen opens on the preview |
| A day is a crossing exactly when it ends at zero, or on the other side of zero from where it began. Every day that has ended in an accepted week is judged, once and in order, and so is each in a week of leave with no earlier week in its way. No other week's days are | The chart |
| A week with contracted hours has no crossing until it's accepted. A week of leave only has them at zero, and someone at zero whose leave was judged up to yesterday isn't overdue | That a week of leave reads "On leave", and is left out of the notices and the counts |
| The preview also judges handed-in weeks, and drafts that are ready to hand in. So handing in a draft unchanged never changes its balance, crossings or deadline. In a draft that still has a blank workday, it only judges the days that have hours, so its deadline can be earlier than the one that finishing and accepting that draft gives | The notice that the deadline will move |
| The deadline is the agreed number of weeks after the last crossing, or from the start of the first week if there's none. Overdue, Out of reach and Due soon follow the rules in NOTES.md | Who and which plans are listed under Team, their order, and the counts of weeks that are waiting or behind |
| Plans never move a balance, a crossing or a deadline, even in the preview | That a plan doesn't stand in for hours at hand-in, what "Fill blank days" types, and which planned day is said to need its hours |

### The suggestion
A suggestion clears the accepted balance or the preview. Neither counts a returned week, or a past day whose hours were never entered, so no promise here allows for those. The claims are in src/suggestion.stet, src/suggestion_rules.stet, src/spread.stet and src/timesheet_rules.stet.

| Proved | Only tested |
|-|-|
| It adds up exactly to the balance that it's for, and each planned day keeps its length to the minute | The hours to aim for on a week's form |
| Days with no plan only get shorter if the plans leave a surplus, and only get longer if they leave a shortfall. None drops below 0:00 or grows by over two hours. None goes above ten hours, or an hour over what's due if that's more | The advice's words, the day that it names, and its warning |
| Those days change in whole steps of five minutes, whenever such steps can clear the balance. Otherwise just one day has odd minutes, unless no day has room for another step | Which days get the odd minutes, and that they're as few as possible |
| The steps are shared evenly among the days that have room for them, and earlier days get the extra ones | |
| It skips no remaining workday, and has just the plans that count. It ends on the last day up to the deadline by which it can come to exactly zero, or else with the first week by which it can. There's always a suggestion if that can happen within a year | Which plans are listed as later ones |
| If the deadline can be met while keeping the plans and the limits, the balance isn't called out of reach, and keeping to the suggestion meets it. The second part leaves out a balance with no suggestion, and a balance of zero whose suggestion has no days | That this still holds when the suggestion is worked out afresh each day |

### Weeks and people
The claims are in src/state.stet, src/main.stet, src/weeks.stet, src/reviews.stet, src/timesheet.stet, src/people.stet and src/access.stet.

| Proved | Only tested |
|-|-|
| A week is only accepted if its version and its contracted hours are those that the lead's page sent. Every change to a week makes a new version. Accepting keeps its hours, and changes no other week | That the page sends the version that the lead opened |
| No week is accepted while an earlier one is in the way, and the search for that week finds the earliest | That the screens name that week |
| An accepted week changes only by being reopened, and a disabled person's can't be reopened | |
| The first week and the opening balance are fixed while any week is accepted. The first week never moves past a week that's found to be handed in | Finding the handed-in weeks, and that new contracted hours only start on a date that was typed for them |
| No week is deleted, and its history is only added to. Nobody can grow their own week's history without end | That what's saved is what was typed. Hours that are overwritten aren't kept |
| A save never changes a day's hours, plan or time off, or the note, unless the page sent that entry as changed | That the page sends just what was changed on its device, keeps what another device saved, and asks about each entry that both changed |
| Saving never stores hours for a day that hasn't come, or a new or changed plan for a day that's over | The other checks on dates, and on blank days at hand-in |
| Only its employee changes a week's hours and plans, and only while it's a draft or returned. Only their lead or an admin accepts or reopens it, or changes their agreement. Any lead can set up someone who has none. Nobody decides on their own week or agreement | How these rules look up who someone's lead is |
| Only an admin can enable someone, or delete a disabled invitee. Only their own lead or an admin can disable someone who has an agreement, or invite them again, and no other lead can change their name | Which buttons People shows, that a refused invitation sends no mail and leaves the earlier link good, and that a disabled invitee can't be invited again |
| A person's balance, week or agreement only opens for them, their lead or an admin, and Team only lists balances, weeks and plans of people whom the caller may see | That nothing else in a reply or a refusal gives away a colleague's hours or plans, and that someone who has left is refused everywhere |

These are checked on every change, and one that breaks them isn't saved (src/state.stet):
- An agreement starts on a Monday. A week is saved under its employee and a Monday, and no accepted week is before the first week. A new release checks the saved rows too. It's proved that these checks keep all the rows that way, and the proofs about balances rely on it.
- Only a lead or an admin can set someone else's name.

## Finding your way
- src/ is the server. Start with state.stet, sheet.stet and access.stet. timesheet_rules.stet and suggestion_rules.stet have the rules that a balance and a suggestion are proved to follow.
- share/ has the sums that the page needs too.
- site/ is the page, which starts in site/src/app.stet.

The page uses Stet's look, extra/data_table, and its tabs, dialog, toasts, tooltips, icons and avatars. Stet has no part for charts, so that's drawn here. These parts were left out:
- data_table's grid, since a week is one form that's checked and saved as a whole.
- combobox and menus, since each choice is among a few options.
- diff_view, which compares prose or code. A changed day is clearer as a sentence.

## Putting it online
Stet's pages are experimental, and `stet doc KNOWN.pages` lists their known bugs.

For a hosting service, run `stet release --verify --target x86_64-linux-gnu` and then `stet deploy docker`, which adds a Dockerfile and out/backup. Ship everything in out/, and give it these settings. `stet doc DEPLOY BACKUPS` has the rest.
- HOST=0.0.0.0 serves other machines, and PORT is 8080 by default. HOSTS lists the names that people call it by, separated by commas, such as notes.example.com or a router's nas.lan or nas.fritz.box. The server refuses any other, apart from an address or a local name such as localhost.
- STET_BEHIND_PROXY=https says that a proxy in front of it handles TLS. With no proxy, as on a local network, set it to `none`. Passwords and cookies then travel unencrypted.
- DATA is the folder that it saves in, which has to be on a disk that lasts. After the first start, set DATA_THERE=1, so that it won't start empty if that disk is missing. Back it up with `out/backup --from FOLDER --to NEW_FOLDER`, and never with cp.
- TZ is the workplace's time zone, such as Europe/Berlin, which decides when a day ends. The server won't start if the machine has no file for that zone. If TZ isn't set, it uses the machine's own zone.
- ADMIN_EMAIL and ADMIN_PASSWORD add an admin. Use an address that's yours, since its mail can reset the password. If no admin can sign in, a new address adds another.
- SMTP is the mail relay's HOST:PORT, and SMTP_LOGIN is user:password@HOST if it needs a login. MAIL_FROM is the sender's address, and SITE_URL is where a mail's links lead.
