# Reviews

## 2027-01-09, of commit 4d5d0cb

I read the rules and the screens, and drove the page in Chromium. Unless it says "the sample", a case has the ticket's team and cards, and Monday is March 1, 2027.

I tried merges between Ready, Building and Review, in a chain, by a double click, before and after Confirm, and followed by Undo, a drag or taking back pairs. I also tried two tabs, full storage (in the simulated browser), cut-off and foreign files, odd names for parts, decades of time off, a weekend, a phone's width, 900 random steps after a merge, and three years of history. I saw no panic, nobody in two pairs and no recorded builder proposed to review.

### Bugs, worst first

1. **Merging into a card in Review doesn't ask who built the other card, so its builder is proposed as reviewer.**
   - Input: on Monday nothing is confirmed. Refunds is in Building, and the page proposes Ada and Ben, who build it. Money back is in Review, with Cy and Di ticked. Merge Refunds into Money back.
   - Right: Refunds' work has entered Review, so the team should be asked who built it, as it is by button or by drag, and then hear that no reviewer exists. SPEC.md says that a proposed reviewer has never worked on the card, and the owner had this same fault mended for the other two ways into Review. The merge ticket itself doesn't mention builders.
   - Seen: it asks only whether to merge, saying that Money back "gains the parts and builders" of Refunds. Then it says "Ada reviews", with no warning.

2. **Typing a part's name and pressing Enter adds a different part, if that one's name contains it.**
   - Input: on the sample, add a card, type "Port" under "Parts of the product", press Enter and save.
   - Right: the card names Port. The field says "Pick a part, or type a new one and press Enter."
   - Seen: the card names Reports. Likewise "Mail" gives Emails, and "App" gives Mobile app. It still gives Reports once a part called Port exists (leaving the field without Enter makes one). The wrong part shows in the form, but if that's missed, Knowledge is wrong: "Time" under Hana's "Already knows" makes her know Timetables, and "Without Chen, nobody would know Timetables" goes away.

3. **After a merge, Pairs says that the card goes without someone who's on it.**
   - Input: Monday had Ada and Ben on Refunds, and Cy and Di on Filters. All three cards are in Building. Confirm Tuesday's proposal, which has Ada and Di on Refunds, and Cy and Ben on Filters. Merge Refunds into Money back, and open Pairs.
   - Right: just the notice that the pairs no longer fit. The two are one card, and Ada stayed on it.
   - Seen: that notice, and also "In Building, with nobody on it: Money back", "Money back goes without Ada, who's staying on Refunds." and "Money back goes without Ben, who's staying on Filters."

4. **A slip in a part's capitals can't be corrected.**
   - Input: add "PAyroll" to Filters, which was never built, and save. Take it off and save, so that it's on no card and nobody has days in it. Add "Payroll", and save.
   - Right: the card names Payroll, as its form showed. The mistyped part was no longer in use.
   - Seen: the card names PAyroll again, and no screen can rename it.

### For the owner to decide

I saw each of these. README.md or a ticket allows them, but they could hurt.

- **Should an edit to a card that another tab has merged away be lost without a word?** "Who built it?" is open on Refunds with Cy ticked, while another tab merges Refunds into Money back, which is in Review. The answer is accepted, and Money back says "Cy reviews". A reservation that's saved from an open form vanishes in the same way.
- **Should work in progress stop when it's merged into a card in Ready?** Ada and Ben built Refunds on Monday. On Tuesday it's merged into a card at the bottom of a long Ready. Both are put on other cards, and neither the question nor Pairs says that the work now waits.
- **Should taking back pairs stop it?** Refunds has been in Building since Monday, and Tuesday's pairs start Money back. Merge Refunds into it, and take Tuesday's pairs back. Money back goes to Ready, and Building is empty.
- **Should a void reservation beat one that holds?** Refunds has Cy, who has left, and Money back has Di. Merging Money back into Refunds keeps Cy's and drops Di's, and the question doesn't say so.
- **Should a merge relabel earlier days?** Ada and Ben built Refunds on Monday, and Ada and Cy started Money back on Tuesday. Once Refunds is merged into it, Tuesday's "Ada starts" and "Cy starts" become "Ada stays" and "Cy joins", beside "New from Ready".
- **Should Monday's proposal tick builders on a Saturday?** Sending Refunds to Review that day starts with Di ticked, from what the note calls "today's pairs". She has never been on it, and Monday hasn't come.
- **Is the limit on unconfirmed pairs still acceptable?** With Ada and Ben proposed for Refunds, and Cy and Di for Filters, send both to Review and accept the ticks. Filters' question ticks Ada and Ben, and the page says "Di reviews".
- **Is the Board screen fast enough for an old board?** With 22 people, 1,361 cards and three years of days, a test took about 5 s to open it, and 14 s more for a merge and its Undo. Pairs and Knowledge took about 2 s.

## 2027-01-09, a second review, of commit 2804537

I left merges alone, and drove the released build in Chromium, with its clock set. Unless a case says otherwise, it has the ticket's team and cards, and Monday is March 1, 2027.

I tried "Pair again" as people leave, forgotten days, a Saturday worker, forecasts, drags, double clicks, mistyped time off, three time zones, 120 parts, the same file opened twice, a file with a byte order mark, full storage, a frozen tab, racing tabs, a killed browser and teams of 40. I also took 2,362 random steps over 31 fortnights, and checked the Pairs screen against the saved board after each. I saw no panic, nobody in two pairs, nobody proposed while away, and no recorded builder proposed to review. I didn't try other browsers, touch or a screen reader.

### Bugs, worst first

1. **A click in a busy tab erases what another tab saved seconds before.**
   - Input: 40 people, two of whom work 9 to 11, with 20 cards in Building, 60 in Ready and ten confirmed days. In one tab, mark someone away on Pairs, which can take about 5 s to answer. Meanwhile save a new card, Payroll, in a second tab, where it appears. Two seconds later, mark another person away in the first tab.
   - Right: both absences and Payroll. README.md allows a loss only for "two saves within a few milliseconds".
   - Seen: Payroll is gone from the board and from storage. Neither tab says so, and the second tab's Undo is disabled. A save was lost in all four tries, with gaps of one to two seconds. One try with 21 people lost nothing.

2. **Someone who goes home at midday gets a whole day in Knowledge, which can hide a part that rests on one person.**
   - Input: confirm Monday, with Ada and Ben on Refunds. At midday mark Ben away, choose "Pair again", move Di to Refunds and confirm.
   - Right: Ben has 0.5 on Billing, as Di does, since each was on it for one of the day's two sessions. README.md says "Pairing again at midday splits the day."
   - Seen: Ada has 1.0, Ben 1.0 and Di 0.5, so one pair did two and a half days in a day. If Ada already knows Billing and this is Ben's third day running on it, he reaches 3.0. "Without Ada, nobody would know Billing" then becomes "No part rests on just one person."

3. **After a colleague's Saturday, Monday's proposal keeps neither of Friday's pair, though both are in.**
   - Input: add Fay and Gus with the usual hours, and then Eve, who works only on Saturdays. Confirm each proposal from Wednesday, March 3 to Saturday. Friday has Gus and Di on Refunds, and Saturday has Eve on it alone. Open Pairs on Monday.
   - Right: Gus or Di stays on Refunds, as Di does if Saturday isn't confirmed. README.md says "Monday follows Friday even if someone else worked on Saturday." (The sentence before that makes Eve the last pair, so the two disagree here.)
   - Seen: Refunds has Fay, who's new to it, and Ada, who left it on Thursday. Gus is on Filters and Di is on Money back, and there's no notice.

4. **Pairs says that people are "staying on" cards that they've only just joined.**
   - Input: Monday had Ada and Ben on Refunds, which is now in Review, and Cy and Di on Filters. Confirm Tuesday's proposal, drag Refunds back to Building, and open Pairs.
   - Right: that Ada and Ben are on other cards. Neither was on theirs before today.
   - Seen: "Refunds goes without Ben, who's staying on Money back", above a pair that says "Ben starts". Likewise Ada is "staying on Filters", where she "joins". It's like the first review's bug 3, but needs no merge.

### For the owner to decide

I saw each of these. README.md or a ticket allows them, or is silent, but they could hurt.

- **Should "Pair again" take people off the cards that they've had all morning?** Monday had Ada and Ben on Refunds, and Cy and Di on Filters. Tuesday is confirmed with Ada and Di on Refunds, and Cy and Ben on Filters. Ada and Cy go home. "Pair again" makes Ben and Di trade cards, says that each "stays", and refuses to swap them back.
- **Should a builder be forgotten after the team has named them for Review?** Confirm Ada and Ben on Refunds, and send it to Review, where both are shown ticked. Take back the pairs, and the page says "Ada reviews". The question warns that they'll no longer count as builders, but not that one of the cards is in Review.
- **How should a forgotten day be recorded once its card has moved on?** Ada and Di build Refunds on Tuesday, unconfirmed, and send it to Review. On Wednesday, Tuesday says "you can record it now", but offers Ben and Di on Money back, which nobody touched. Refunds can't be chosen.
- **Should a reviewer change partway through a review?** Refunds and Filters are in Review, both built by Ada and Ben, with "Cy reviews" and "Di reviews". Send Refunds to Done, and Filters says "Cy reviews". On the sample, confirming the pairs changes the reviewer from Amara to Freya.
- **Should time off in the past be saved without a trace?** Type 2026 by mistake for Ada's March 8 to 12. The form saves and closes, and her profile shows nothing, so there's no wrong year to notice or to cancel.
- **Should the forecast follow today's changes by hand?** On Monday, swap Ada with Cy, so that Ben and Cy have Refunds. Until that's confirmed, Tuesday's forecast has Ada and Di on it, and says "Ada stays".
- **Should "Remove card" ask first?** One click takes a card in Building off the board. After a reload Undo is disabled, and no screen brings it back. A retyped card has none of its builders.
- **Is it acceptable that a crash loses Confirm?** A browser that was killed a second or two after Confirm came back with the day unconfirmed. After eight seconds it was kept.
