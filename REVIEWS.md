# Reviews

## January 8, 2027, at 2c6b512

I read the server, the page and the claims, and then tried these:
- **On the built server:** a visitor and a colleague asking for someone's hours, dates at both ends of the calendar, and six people with 51 weeks of random hours each. Every week was accepted by three calls at once, and the server was then killed and restarted. One call won each time, and every balance and last crossing matched my own sums.
- **On the page, in scenes and pictures:** two devices on one week, a week that changes while its lead is offline or away, odd ways of typing hours, a reload, changing a contract twice, inviting someone twice, a lead who has left, weeks of leave, a year's calendar, balances of 1,000 hours, and the gaps that README.md and NOTES.md name.

I found nothing wrong with an accepted balance, its crossings or its deadline, or with the sums in a suggestion.

In every case below it's March 2027. Lea leads Ann, who has 8:00 due from Monday to Friday. Ann's first week is March 1 and she has two agreed weeks, unless it says otherwise.

### Bugs, worst first
1. **Saving one day can erase other days that were saved from another device.**
   - *Input:* On March 3, Ann types 8 for Wednesday on her laptop, and doesn't save yet. On her phone she saves 10 for Monday, 9:30 for Tuesday and a plan of 0 for Friday. On the laptop she presses Save, then "Keep mine", then Save. It also happens if the laptop was offline while the phone saved, and she types Wednesday afterward.
   - *Right:* All four entries are kept, since no day was changed on both devices. At the least, she's shown what she's about to erase.
   - *Seen:* The laptop goes on showing Monday and Tuesday as blank, and only says "Days: This changed while you were editing". Afterward the week has Wednesday alone. The 19:30 and the plan are gone, and the history has no trace of them. "Use theirs" drops Wednesday instead.
2. **A lead can rename another team's invited employee.**
   - *Input:* Lea invites Cy, cy@example.com, and sets up Cy's hours. Before Cy accepts, Otto, who leads another team, invites "Somebody Else" at the same address. Cy uses the newest link.
   - *Right:* Cy keeps the name that Lea gave. Cy isn't Otto's to change, and he's refused when he tries to delete or disable Cy.
   - *Seen:* The invitation succeeds, and Lea's link stops working. Her Team screen now lists "Somebody Else". No screen changes a name after that, and even an admin's new invitation is refused.
3. **The deadline that's promised for a draft isn't the one that accepting it gives.**
   - *Input:* Ann opens at +1:00. On March 8 she saves 7 for March 1 and whole days of time off for March 2 to 5, and looks at her balance. She hands that week in unchanged, and Lea accepts it.
   - *Right:* The notice names March 21. Every day to March 7 has ended at zero, and nothing is left to enter.
   - *Seen:* "If the hours entered so far are accepted, the deadline will move to Mar 15, 2027." It moves to March 21. With 7, 8, 8, 8, 8 it promises March 19.
   - This can also give a false warning. With one agreed week, and 9 saved for March 8, the screen on March 9 promises March 8 and says that reaching zero on March 12 "is after the deadline". Handing in the first week, with the same hours, makes it March 14 and removes the warning.

### For the owner to decide
These follow README.md or NOTES.md, or neither rules them out, but each could hurt someone. I saw each one.
1. **Should the advice leave out a returned week?** Ann opens at +4:00, and hands in five days of 9, which Lea returns for a note. On March 8 the advice clears 4:00 and "reaches zero on Mar 12". Keeping to it leaves her at +5:00 and overdue. Her balance's screen says that the week was returned, but not that the advice ignores it.
2. **Should the form warn of a planned day that's over and has no hours?** Ann opens at +8:00, works 8 on March 1 to 4, and takes March 5 off as planned without typing its 0. The next week's form says "Aim for 6:20" or 6:25 each day, which takes the same eight hours off again. Only the balance's screen asks for the missing hours.
3. **Should it say "On track" when the hours handed in have put the deadline out of reach?** Ann opens at −1:00, and on March 5 hands in 0, 0, 8, 8, 8. Her badge and Team both say "On track", though her advice can't reach zero before March 19.
4. **Should a balance of zero be warned of plans that it can't make up?** Ann has one agreed week, and on March 5 her first week is accepted at zero. She plans March 8 and 9 as 0:00. That day and the next her screen says "There's nothing to clear", with no warning. On March 8 it asks for two more hours a day until March 19, "which is after the deadline".
5. **Should a missed deadline leave a record?** With one agreed week and +1:00, Ann first reaches zero on March 12, five days late. Once that's accepted she's "At zero", and no notice says that she was late.
6. **Does going Back count as opening a week again?** Lea opens a handed-in week, and goes on to the next. Ann takes it back, changes Monday from 8 to 18 and hands it in again. After Back, Lea has the new hours and an Accept that works, with no notice of the change.
7. **Are weeks with no contracted hours owed?** They needn't be accepted, but they count as "Not handed in" under Team until they're handed in. After three of them and a returned week, Ann's notice links to the first week of leave, and not to the returned week that's in the way.
8. **Should Ann be told when her lead is disabled?** Her screen still says "Led by Lea", while the admin's says "Needs a lead".
9. **Should "7.30" be refused?** It's saved as 7:18, and "7,45" as 7:27. That's right for decimals, but many people write clock times that way.

Whether a suggestion may have odd minutes is still open too, at the top of NOTES.md.

## January 8, 2027, a second look, at 64fbdd7

The code hasn't changed since the review above, so its bugs and questions stand. I tried what it left out:
- **On the built server:** upgrading data from before plans, going back to that release, two servers on one folder, each data file cut short, damaged or missing, odd values of TZ, ADMIN_EMAIL and SITE_URL, and two admins demoting each other at once. With 200 people and 51 weeks each, Team's query took 28 ms. Nothing went wrong, and a damaged log stopped the start.
- **On the page, in scenes and pictures:** both forms for an agreement with a second editor, a reload and a bad network; typing during a slow save; a session that ends, and another person signing in to the same browser; a week that changes across a restart or a new sign-in; invitations that expire, are repeated or meet "Create an account"; leave, and coming back after 18 months; sorting and searching Team; long and equal names, six languages, far time zones, a narrow phone, and random clicks.

I didn't try out/backup or a real mail relay. I found no lost hours, no leak and no wrong sum.

The cases start as above, on Monday, March 1, 2027, and Ann opens at 0:00 unless it says otherwise.

### Bugs, worst first
1. **Pressing "Change hours" twice starts a future contract next week.**
   - *Input:* On Ann's agreement, Lea types 4 for Friday and June 7 for "From the week of", and presses "Change hours". The reply takes three seconds, and she presses again just as it comes, having touched no field. On a fast network, a second press a second later does the same. A quick double click doesn't.
   - *Right:* Ann has 40:00 a week until June 7, since that's the only date that Lea chose.
   - *Seen:* The June 7 line is gone, and Ann has 36:00 a week from March 8. The list of contracts shows the new date, but both presses just say "The contracted hours are saved." Ann works her usual 40 hours in the week of March 8, and accepting it puts her at +4:00.
2. **"Planned days" puts some names out of order.** This one is small.
   - *Input:* Ann, de Vries, Émile and Zoe each plan March 2, and Lea opens Team.
   - *Right:* That order, since NOTES.md says "by date and then name". Sorting Balances by name gives it.
   - *Seen:* Ann, Zoe, de Vries, Émile. "Weeks to review" has the same order.

### For the owner to decide
I saw each of these too.
1. **Should someone on leave at 0:00 become overdue?** Ann's first week is accepted at zero, and Lea gives her no contracted hours from March 8 to April 4. Those weeks needn't be accepted, but on March 22 her screen and Team both say "Overdue". Hers has "The balance had to reach zero by Mar 21" above "There's nothing to clear".
2. **Should handing in warn of a plan that's still to come?** Ann has one agreed week, opens at −2:00, and plans Saturday, March 6 as 2:00 to clear it. On Friday she hands in five days of 8 with no warning, and Lea accepts them. Saturday is now locked, nothing asks for its hours, and on Monday she's overdue.
3. **Should hours on a whole day of time off be questioned?** Ann presses "Fill blank days as due", marks Tuesday as a whole day off, and hands in. Tuesday keeps its 8:00, so a sick day earns her +8:00. The totals show that, but nothing warns her or Lea.
4. **Should a change to an agreement leave a record?** Ann hands in five days of 8. Lea makes that week's Friday 10:00 and accepts it, which puts Ann at −2:00. The history has only "handed it in" and "accepted it", and Ann gets no notice.
5. **Should reopening a week be able to make a crossing?** Ann opens at +2:00, and her first two weeks come to +3:00 and −2:00, so on March 15 she's overdue at +3:00. Lea reopens the first. Team now has her "At zero", with a last crossing on March 14 that never happened, and a deadline of March 28.
6. **How does someone come back after more than a year?** Ann leaves after her first week, and is enabled again on September 1, 2028. She's 77 weeks behind, and her new week can't be accepted. Lea can only take away contracted hours up to a year back, so the half year before that has to be handed in and accepted a week at a time.
7. **Should there be a way to end an agreement?** Otto, another lead, sets up hours for Lea by mistake. Her first screen is then a balance that goes overdue, and no screen removes the agreement, even for an admin.
8. **Should sending an invitation again keep its role?** The admin invites Max as a lead, and gives him Ann. To send a new link, the admin types his name and address again, and leaves the role as the form has it. Max becomes an employee with no warning, and Ann "Needs a lead".
9. **How does a lead tell two people with one name apart?** Two Anns have nothing but their figures to tell them apart under "Weeks to review", Balances and "Planned days". Every admin who is added by ADMIN_EMAIL is called "Admin", too.
