# Back to Zero

A flexible hours sheet. People can run ahead or behind, as long as their balance touches or crosses zero within an agreed number of weeks.

Employees enter their days and hand in each week, and their team lead accepts or returns it. Each person gets a chart of their balance, its last crossing, the deadline for the next, and a suggested length for every remaining workday. Leads see the weeks that are waiting, and whose deadline is near. NOTES.md has the rules.

## Starting it
It's written in Stet, and needs Node 22.15 or later. One test script needs Python 3.9 or later.

    ADMIN_EMAIL=you@example.com ADMIN_PASSWORD=a-long-password stet run --watch

1. Open http://127.0.0.1:8081, and sign in as that admin.
2. Under People, invite leads and employees. `stet run` prints the mail, with each one's link.
3. Under Team, set up each person's hours. To try it out, choose a first week a month or two ago.

People can also join by themselves, unless share/joining.stet says otherwise. Admins give roles, and can demote or disable each other.

`stet prove` checks the proofs, and `stet test --scripts` runs the tests. After changing a saved type, run `stet accept`.

## What's proved, and what's only tested
| Proved | Only tested |
|-|-|
| The balance is the opening balance plus the hours worked beyond what was due, or short of it, in accepted weeks alone (src/timesheet.stet) | Gathering someone's weeks, what's due on a day, and the preview |
| A day is a crossing exactly when it ends at zero, or on the other side of zero from where it began. The last crossing is the last of those (share/balance.stet) | Which days are judged and in what order, the deadline, and warnings such as Overdue |
| A suggestion adds up exactly to the balance beside it. It never goes the wrong way, below no work at all, or above ten hours or an hour over what's due, whichever is more (src/plan.stet, src/standing.stet) | Finding the remaining workdays, how many of them are used, and when there's no suggestion |
| Accepting succeeds only for the revision that the lead sends, and keeps its hours. No mutation changes a week without making a new revision (src/reviews.stet, src/state.stet) | That the page sends the revision that was opened, that a changed contract stops it too, and that an unchanged week is accepted |
| In every mutation, only an employee changes their own hours. Only their lead or an admin accepts or reopens a week or changes an agreement, and never their own (src/state.stet) | The rules' lookup of who someone's lead is, the checks on dates and blank days, and the refusals' words |
| In every mutation, an accepted week changes only by being reopened, no week or history is lost, and a balance's start stays fixed while a week is accepted (src/state.stet) | The index that finds accepted weeks, and crashes, restarts, lost replies and races |
| Apart from the store's rules, only `access.find` opens someone's saved hours. It does so only for that person, their lead or an admin (src/access.stet) | That each query passes it the real caller, and that no reply gives away a colleague's hours |

The proofs take Stet's store on trust, and go by accounts, so they can't tell that two are the same person. Nothing about the page is proved. Its tests read back the figures, the tables and the chart.

## Finding your way
- src/ is the server. Start with state.stet, sheet.stet and access.stet.
- share/ has the sums that the page needs too.
- site/ is the page, which starts in site/src/app.stet.

The page uses Stet's look, extra/data_table, and its tabs, dialog, toasts, tooltips, icons and avatars. Stet has no part for charts, so that's drawn here. These parts were left out:
- data_table's grid, since a week is one form that's checked and saved as a whole.
- combobox and menus, since each choice is among a few options.
- diff_view, which compares prose or code. A changed day is clearer as a sentence.

## Putting it online
Stet's pages are experimental, and `stet doc KNOWN.pages` lists their known bugs.

For a hosting service, run `stet release --verify --target x86_64-linux-gnu` and then `stet deploy docker`, which adds a Dockerfile and out/backup. Ship everything in out/, and give it these settings. `stet doc DEPLOY BACKUPS` has the rest.
- HOST=0.0.0.0 serves other machines, and PORT is 8080 by default. HOSTS lists the names that people call it by, separated by commas, such as notes.example.com or a router's nas.lan or nas.fritz.box. The server refuses any other, apart from an address or a local name such as localhost.
- STET_BEHIND_PROXY=https says that a proxy in front of it handles TLS. With no proxy, as on a local network, set it to `none`. Passwords and cookies then travel unencrypted.
- DATA is the folder that it saves in, which has to be on a disk that lasts. After the first start, set DATA_THERE=1, so that it won't start empty if that disk is missing. Back it up with `out/backup --from FOLDER --to NEW_FOLDER`, and never with cp.
- TZ is the workplace's time zone, such as Europe/Berlin, which decides when a day ends. It needs that zone's file on the machine. Without it, the server uses the machine's own zone.
- ADMIN_EMAIL and ADMIN_PASSWORD add an admin. Use an address that's yours, since its mail can reset the password. If no admin can sign in, a new address adds another.
- SMTP is the mail relay's HOST:PORT, and SMTP_LOGIN is user:password@HOST if it needs a login. MAIL_FROM is the sender's address, and SITE_URL is where a mail's links lead.
