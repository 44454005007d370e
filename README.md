# Back to Zero

This is a web app for a workplace with flexible hours. People can run ahead of their contracted hours or behind them, as long as they come back to zero every so often. Employees enter their days and hand in each week, and their team lead accepts or returns it.

- Someone's **agreement** gives their lead, their contracted hours, their first week, and how many weeks they have to get back to zero.
- Their **balance** is how far ahead or behind they are. Only accepted weeks move it.
- A **crossing** is a day that ends with the balance at zero, or on the other side of zero from where it began. The **deadline** for the next one is the agreed number of weeks after the last.
- The **preview** is what the balance would be if the hours entered so far were accepted. It leaves out returned weeks.
- A **week of leave** has no contracted hours and no hours entered, and hasn't been handed in. Nobody is asked for it, and once the weeks before it are accepted, a balance of zero keeps moving its deadline through it.
- A **plan** is the length that someone means to work on a day ahead, such as 0:00 for a day off.
- The **suggestion** says how long each remaining workday should be to get back to zero. It keeps the plans, and changes the other days in steps of five minutes.

Each employee sees a chart of their balance, their deadline and their suggestion. Leads see the weeks that are waiting, whose deadline is near, and what's planned for the next four weeks. NOTES.md has the exact rules.

## Trying it
The app is written in Stet, and needs Node 22.15 or later. This example works on any date. In a fresh checkout, start the server:

    ADMIN_EMAIL=you@example.com ADMIN_PASSWORD=a-long-password stet run

1. Open http://127.0.0.1:8080, and sign in with that address and password. You're the admin, and will be Ann's lead.
2. Under People, enter the name Ann and the address ann@example.com, and press "Invite". The server prints her mail in the terminal instead of sending it.
3. Under Team, press "Set up hours" beside Ann. Set "First week" to the date seven days ago, and press "Start flexible hours". The form's other values give her 8:00 from Monday to Friday.
4. Open the link from her mail in a private window. Choose a password for her, such as another-long-password, and sign in with it as ann@example.com.
5. As Ann, open "My hours", and press the left arrow to go to the previous week. Type 9, 8, 8, 8 and 8:30 under "Worked" for Monday to Friday, and press "Hand in".
6. Back in the admin's window, press "Review" beside her week under Team, and then "Accept".

Ann's balance is now **+1:30**, both under Team and on her own "My balance", which also suggests shorter days to clear it.

People can also create their own accounts, unless share/joining.stet says otherwise. Admins give out the roles, and can demote or disable each other.

## Limits
- Hours on a whole day of time off count as a surplus, with no warning. Clear a day's hours when you mark it as off.
- Handing in a week doesn't warn of a plan that's still to come in it. That day is then locked, and nothing asks for its hours.
- Reopening a week takes it out of the balance while later weeks still count, so the app can show a crossing that never happened.
- A missed deadline leaves no record once a crossing has moved it. A change to an agreement leaves none either, and nor do hours that are overwritten.
- An agreement can't be ended. When someone leaves, disable their account, which keeps their weeks.
- Inviting someone again gives them the role that the form has, so an invited lead becomes an employee unless you choose "lead" again.
- A point or a comma makes a decimal, so "7.30" means 7:18. Type 7:30 or 7.5 for seven and a half hours.
- Under Team, "Weeks to review" and "Planned days" put names such as de Vries and Émile after Zoe.
- The suggestion doesn't allow for a returned week, or for a past day whose hours were never entered.

## What's proved, and what's only tested
`stet prove` checks the proofs, and `stet test --scripts` runs the tests. One of those scripts needs Python 3.9 or later.

These things are **proved** of what the server saves and sends.

- **Balances.** A balance is the opening balance plus the difference of each accepted week that has begun, against the contracted hours that it was accepted with. An employee and their lead are sent the same one. The preview, the crossings, the deadline and badges such as "Overdue" follow the rules in NOTES.md, including those on leave. A plan never moves a balance, a crossing or a deadline, and handing in a draft unchanged never changes those of the preview.
- **Suggestions.** A suggestion adds up exactly to its balance, keeps each plan to the minute, and keeps the other days within the limits in NOTES.md. Those days change as evenly as their limits allow, and in whole steps whenever steps can clear the balance. If the deadline can be met with those plans and limits, the balance isn't called out of reach, and any suggestion that has days in it meets that deadline.
- **Accepting.** A week is only accepted in the version that the lead's page sent, with its hours unchanged, and after every earlier week that has to be accepted. It then changes only by being reopened, and a disabled person's week can't be reopened. The first week and the opening balance are fixed while any week is accepted.
- **Saving.** A save changes only the entries that the page sent as changed. It never stores hours for a day that hasn't come, or a new plan for a day that's over. No week is deleted, and its history is only added to.
- **Access.** A person's balance, weeks and agreement only open for them, their lead or an admin. Only the employee changes their hours and plans. Only their lead or an admin decides on their weeks or changes their agreement, and nobody does so for themselves. Once someone has an agreement, no other lead can disable them, rename them or invite them again. Only an admin can enable anyone, or delete a disabled invitee.

Two more rules are **checked on every change**, which isn't saved if it breaks one. Every week is stored where its employee's balance looks for it, which the proofs about balances rely on, and only a lead or an admin can set someone else's name.

Everything else is **only tested**, and that includes these things.

- Nothing about the page is proved, such as its chart and its words, the version that it sends, or how it merges changes from two devices.
- The smaller figures aren't proved. Those are a week's totals, the balance and the hours to aim for on its form, the counts and notices of what's owed, and who and what Team lists.
- Where a proof says that something is refused, it's only tested that fair requests succeed, and that a refusal gives the right reason. It's also only tested that no other part of a reply gives away a colleague's hours.
- The proofs use the program's own code to find today's date, a week's contracted hours, someone's lead and how the roles rank.
- It's only tested which days get a suggestion's odd minutes, and that someone who follows a fresh suggestion each day is still in time.
- Crashes, restarts, lost replies and races are simulated. The proofs take Stet's store on trust, say nothing of a call that panics, and can't tell that two accounts are the same person.

## Finding your way
- src/ is the server. Start with state.stet, sheet.stet and access.stet. timesheet_rules.stet and suggestion_rules.stet have the rules that a balance and a suggestion are proved to follow, and the other claims are beside the code that they're about.
- share/ has the types and sums that the page needs too.
- site/ is the page, which starts in site/src/app.stet.

While you work, `stet run --watch` serves the app at http://127.0.0.1:8081, and follows your edits. After changing a saved type, run `stet accept`.

## Putting it online
Stet's pages are experimental. For a hosting service, run `stet release --verify --target x86_64-linux-gnu` and then `stet deploy docker`, which adds a Dockerfile and out/backup. Ship everything in out/, and give it these settings. `stet doc DEPLOY BACKUPS` has the rest.
- HOST=0.0.0.0 serves other machines, and PORT is 8080 by default. HOSTS lists the names that people call it by, separated by commas, such as notes.example.com or a router's nas.lan or nas.fritz.box. The server refuses any other, apart from an address or a local name such as localhost.
- STET_BEHIND_PROXY=https says that a proxy in front of it handles TLS. With no proxy, as on a local network, set it to `none`. Passwords and cookies then travel unencrypted.
- DATA is the folder that it saves in, which has to be on a disk that lasts. After the first start, set DATA_THERE=1, so that it won't start empty if that disk is missing. Back it up with `out/backup --from FOLDER --to NEW_FOLDER`, and never with cp.
- TZ is the workplace's time zone, such as Europe/Berlin, which decides when a day ends. The server won't start if the machine has no file for that zone. If TZ isn't set, it uses the machine's own zone.
- ADMIN_EMAIL and ADMIN_PASSWORD add an admin. Use an address that's yours, since its mail can reset the password. If no admin can sign in, a new address adds another.
- SMTP is the mail relay's HOST:PORT, and SMTP_LOGIN is user:password@HOST if it needs a login. MAIL_FROM is the sender's address, and SITE_URL is where a mail's links lead.
