# Notes

## Rules that always hold

### Who may see and do what
- An **employee** sees their own agreement, weeks and balance, and nobody else's. Only they can enter their hours, plan their days, hand in a week or take it back. Someone who has only joined sees nobody's hours.
- A **team lead** also sees those of the people they lead, including drafts and plans. They accept, return and reopen those people's weeks, and change their agreements. A lead who loses the role, or hands someone to another lead, loses sight of them at once.
- Any lead sees every account's name and email address, can invite an employee, and can set up an agreement for anyone who has none.
- An **admin** can do for everyone what a lead does for their team, and gives out the roles.
- Nobody decides on their own week or writes their own agreement, not even an admin.
- Only their own lead or an admin may disable an employee who has an agreement, or delete or invite again an invitee who has one. Any lead may if there's no agreement. Once someone is disabled, only an admin may enable or delete them. People shows Disable, Enable and Delete only to those who may use them, and a refusal changes no name, ends no link and sends no mail.

### Weeks
- Only a week that's handed in can be accepted, and it's accepted with the hours that were handed in.
- A lead can't accept a week that changed after they opened it, even if it was changed back. A change to its contracted hours counts too, unless that was changed back.
- No week becomes accepted while an earlier one is *in the way*. From the first week on, every week is in the way until it's accepted, except a draft with no contracted hours, even one that has hours in it. Time off doesn't take away contracted hours. Only accepting goes in order, so reopening can leave a gap, and the accepted weeks after a gap count.
- An accepted week never changes, unless a lead reopens it. It keeps the contracted hours that it was accepted with.
- A disabled person's week can't be reopened until they're enabled. Their lead can only return their handed-in weeks, or accept them in order.
- Every week is saved under its Monday. No week is deleted, and its history is only added to.
- No accepted week is before its agreement's first week, and the first week can't move past a handed-in week. That refusal names the earliest one, which the lead can return first. A week that older data already has before the first week doesn't stop the move.
- A save never changes an entry that wasn't changed on that device. Each day's hours, plan and time off are separate entries, and so is the note. So changes that two devices make to different entries are all kept, though Save or Hand in may stop once to show what came in. If they gave one entry different values, the later one shows the other value, and asks which to keep for that entry alone.

### The balance
- Only accepted weeks move the balance. The first week and the opening balance can't be changed while any week is accepted.
- A crossing is judged at the end of each day: the balance is then exactly zero, or on the other side of zero from the day before. Only the days of accepted weeks and of weeks of leave are judged, so a week with contracted hours never puts off a deadline until it's accepted.
- A week of leave is a draft with no contracted hours and no hours entered. A 0 counts as hours entered, but time off, a plan or a note doesn't.
  - While no earlier week is in its way, each of its days that's over is judged as in an accepted week. So a balance of zero keeps moving its deadline, and any other keeps the one it has.
  - It reads "On leave", and isn't owed. No notice asks for it or for a day that was planned in it, and no count of weeks not handed in or not accepted includes it. Entering hours in it, or handing it in, makes it an ordinary week.
- The deadline is the agreed number of weeks after the last crossing. A crossing on that day is in time.
- A missed deadline forfeits nothing. The employee and their lead see that it's overdue, until a crossing moves it.
- A plan never moves a balance, a crossing or a deadline, even in the preview.
- Handing in a draft unchanged never changes the preview's balance, crossings or deadline.

### The suggestion
- The suggested minutes, with the plans among them, add up exactly to the balance being cleared.
- A planned day keeps its length to the minute, since that's its employee's own choice.
- On any other day, nobody is told to work less than nothing, over two hours more than what's due, or over ten hours. If over nine are due, the limit is one hour more than what's due.
- If the deadline can be met while keeping the plans and the limits, keeping to the suggestion meets it.

## Other rules

### Dates and agreements
- A week runs from Monday to Sunday. Today is the date in the server's time zone.
- If the server's clock or time zone is set back to before an accepted week, the balance leaves that week out until it begins again. Hours that were saved for a day that's now ahead have to be cleared before their week is saved again.
- An agreement's first week is within a year of the day that it's chosen. Until there's a crossing, the agreed weeks are counted from its start.
- A new number of agreed weeks, from 1 to 52, applies at once. New contracted hours apply from a chosen week onward, which has to come after the last accepted one. That date starts blank, and is blank again after each save. Without one, nothing is saved.
- Deleting an invitee removes their agreement, and anyone whom they were to lead is told that they need a lead.

### Entering and deciding on a week
- Time off, such as a holiday or sickness, takes away all or half of what's due that day. Half is rounded in the employee's favor. A day that's taken off against the balance is entered as 0 hours.
- Time off and plans can be entered as far ahead as a suggestion can run, but hours can't be entered for a day that hasn't come. A 0 for such a day is saved as a blank if nothing is due on it.
- "Fill blank days" types the planned length on a day that has come, except on a whole day of time off, and otherwise what's due. The button only says "as due" in a week with no plans.
- A week can be handed in once it has begun and every day on which work is due has its hours. A plan doesn't stand in for them.
- A week can be accepted before it's over. Its free days are only judged once they've ended, or today's once its hours are entered.
- If a week can't be accepted yet, the refusal, its row under "Weeks to review" and its screen all name the earliest week in the way.
- Returning or reopening a week takes a reason. A reopened week goes back to its employee.
- Once a week's history has 100 lines, as after fifty take-backs, its employee can't take it back, and only their lead can return it.

### Plans
- An employee can plan any day from today on as 0:00 to 24:00, even a free one. It needs no approval. They can change or clear a plan while they can edit its week, but once its day is over they can only clear it.
- A plan counts if its day is today or later, has no hours entered, isn't a whole day of time off, and is in a week of the agreement that isn't handed in or accepted. It comes to its length minus what's now due. A plan that doesn't count is kept, and shown with its week. If the first week moves back, a plan that's then too far ahead to enter doesn't count until its week opens again.
- If a planned day is over and still needs its hours, in a week that has yet to be handed in, the balance's screen names the earliest such day and links to its week. A planned free day needs its hours too, unless it was planned as 0:00, though its week can be handed in without them.
- "Planned days" under Team lists the plans that count from today through the 27 days after it, by date and then name. It covers everyone under Balances, even someone who has left.

### The balance's screen
- The preview counts no hours from before the first week. It judges the days of a draft that's ready to hand in just as if it were handed in, though its plans still count. In any other draft, it only judges the days that have hours.
- The screen opens on the preview whenever there is one, and the hours to aim for on a week's form follow it, so that minutes which were already made up aren't asked for again. The figures and badges at the top and under Team are those of the accepted balance.
- A balance that isn't zero is "due soon" from seven days before its deadline. It's "out of reach" if it can't touch or cross zero by then while keeping the plans and the limits, and nor can the preview. A balance of zero is "at zero" whatever is planned.
- A remaining workday is one from today on that has no hours entered, and has work due or a plan that counts, in a week that isn't handed in or accepted. The suggestion spreads the balance, plus the plans up to its end, over those with no plan. So a surplus can call for longer days, and a balance of zero gets a suggestion too when any plan counts.
- Its five-minute steps are spread as evenly as they go, and earlier days get the extra ones. It's the change from what's due that's round, so 15 minutes less than 7:42 is 7:27. A day with no room for another step within its limit gets no more steps, and the others share the rest.
- Steps never change a suggestion's sum, its days or its limits. Odd minutes, which whole steps can't clear, all go to one day: of those with room for them, the earliest with the smallest change. If none has room for them all, the days with the most room are filled first.
- The suggestion ends on the last day, from today to the deadline, by which it can come to exactly zero. If there's none, it runs to the end of the first week by which it can, up to the 52nd week after this one, or after a first week that's still to come. Later plans play no part in it, and are listed below its calendar. A day that's left as it's due is in the calendar, but has no hours to aim for unless it's planned.
- The advice gives the plans' total, and what to do on other days. If only some of those change, it counts just them, as in "5 minutes less on 3 of the next 10 workdays". It names the first of the suggestion's days that touches or crosses zero, and warns only if that's after the deadline.
