# Reviews

## 2027-01-09, of commit 4d5d0cb

I read the rules and the screens, and drove the page in Chromium. Unless it says "the sample", a case has the ticket's team and cards, and Monday is March 1, 2027.

I tried merges between Ready, Building and Review, in a chain, by a double click, before and after Confirm, and followed by Undo, a drag or taking back pairs. I also tried two tabs, full storage (in the simulated browser), cut-off and foreign files, odd names for parts, decades of time off, a weekend, a phone's width, 900 random steps after a merge, and three years of history. I saw no panic, nobody in two pairs and no recorded builder proposed to review.

### Bugs, worst first

1. **Merging into a card in Review doesn't ask who built the other card, so its builder is proposed as reviewer.**
   - Input: on Monday nothing is confirmed. Refunds is in Building, and the page proposes Ada and Ben, who build it. Money back is in Review, with Cy and Di ticked. Merge Refunds into Money back.
   - Right: Refunds' work has entered Review, so the team should be asked who built it, as it is by button or by drag, and then hear that no reviewer exists. SPEC.md says that a proposed reviewer has never worked on the card, and the owner had this same fault mended for the other two ways into Review. The merge ticket itself doesn't mention builders.
   - Seen: it asks only whether to merge, saying that Money back "gains the parts and builders" of Refunds. Then it says "Ada reviews", with no warning.

2. **Typing a part's name and pressing Enter adds a different part, if that one's name contains it.**
   - Input: on the sample, add a card, type "Port" under "Parts of the product", press Enter and save.
   - Right: the card names Port. The field says "Pick a part, or type a new one and press Enter."
   - Seen: the card names Reports. Likewise "Mail" gives Emails, and "App" gives Mobile app. It still gives Reports once a part called Port exists (leaving the field without Enter makes one). The wrong part shows in the form, but if that's missed, Knowledge is wrong: "Time" under Hana's "Already knows" makes her know Timetables, and "Without Chen, nobody would know Timetables" goes away.

3. **After a merge, Pairs says that the card goes without someone who's on it.**
   - Input: Monday had Ada and Ben on Refunds, and Cy and Di on Filters. All three cards are in Building. Confirm Tuesday's proposal, which has Ada and Di on Refunds, and Cy and Ben on Filters. Merge Refunds into Money back, and open Pairs.
   - Right: just the notice that the pairs no longer fit. The two are one card, and Ada stayed on it.
   - Seen: that notice, and also "In Building, with nobody on it: Money back", "Money back goes without Ada, who's staying on Refunds." and "Money back goes without Ben, who's staying on Filters."

4. **A slip in a part's capitals can't be corrected.**
   - Input: add "PAyroll" to Filters, which was never built, and save. Take it off and save, so that it's on no card and nobody has days in it. Add "Payroll", and save.
   - Right: the card names Payroll, as its form showed. The mistyped part was no longer in use.
   - Seen: the card names PAyroll again, and no screen can rename it.

### For the owner to decide

I saw each of these. README.md or a ticket allows them, but they could hurt.

- **Should an edit to a card that another tab has merged away be lost without a word?** "Who built it?" is open on Refunds with Cy ticked, while another tab merges Refunds into Money back, which is in Review. The answer is accepted, and Money back says "Cy reviews". A reservation that's saved from an open form vanishes in the same way.
- **Should work in progress stop when it's merged into a card in Ready?** Ada and Ben built Refunds on Monday. On Tuesday it's merged into a card at the bottom of a long Ready. Both are put on other cards, and neither the question nor Pairs says that the work now waits.
- **Should taking back pairs stop it?** Refunds has been in Building since Monday, and Tuesday's pairs start Money back. Merge Refunds into it, and take Tuesday's pairs back. Money back goes to Ready, and Building is empty.
- **Should a void reservation beat one that holds?** Refunds has Cy, who has left, and Money back has Di. Merging Money back into Refunds keeps Cy's and drops Di's, and the question doesn't say so.
- **Should a merge relabel earlier days?** Ada and Ben built Refunds on Monday, and Ada and Cy started Money back on Tuesday. Once Refunds is merged into it, Tuesday's "Ada starts" and "Cy starts" become "Ada stays" and "Cy joins", beside "New from Ready".
- **Should Monday's proposal tick builders on a Saturday?** Sending Refunds to Review that day starts with Di ticked, from what the note calls "today's pairs". She has never been on it, and Monday hasn't come.
- **Is the limit on unconfirmed pairs still acceptable?** With Ada and Ben proposed for Refunds, and Cy and Di for Filters, send both to Review and accept the ticks. Filters' question ticks Ada and Ben, and the page says "Di reviews".
- **Is the Board screen fast enough for an old board?** With 22 people, 1,361 cards and three years of days, a test took about 5 s to open it, and 14 s more for a merge and its Undo. Pairs and Knowledge took about 2 s.
