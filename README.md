# Two by Two

Two by Two is a task board for programmers who work in pairs. Each morning it proposes who should work with whom, and on which card. It keeps someone familiar on every card, spreads what only one person knows, and finds a reviewer who didn't build the work. It has no server, and saves in the browser.

To start it, run `stet run` in this folder, and open the address that's printed. It's written in Stet, whose pages are experimental.

## The words that it uses

- A **card** is a task, and names the **parts** of the product that it involves. Cards move through Ready, Building, Review and Done, and those higher on the board are more **urgent**.
- Someone is **in** if they work that day, and aren't marked away.
- The day's pairs are only a **proposal** until you **confirm** them. Only confirmed pairs go on record, and **taking them back** removes them from it.
- Someone is **ticked** on a card if you've checked their box there, to say that they built some of it.
- A card's **builders** are those whom confirmed pairs have had on it, and those who are ticked on it. Its **possible reviewers** are the rest of the team, in or away. Pairs **use up** a card if it has possible reviewers before them, and none after.
- A card's **last pair** is whoever was last confirmed on it before the day, however long ago, even if that was one person on a Saturday. If it had several pairs that day, it's the last of them that has someone in.
- Two cards that are the same work can be **merged** into one.

## A day with the sample team

The page opens on a sample team. These steps give the same answers on any day of the week, and a test follows them.

1. **Pairs** proposes four pairs. Chen stays on "Shift sailings with the tides" and Bruno joins, with the note "Bruno learns Timetables, which only Chen knows".
2. Hana calls in sick, so click her name under "Who's in?" Her partner, Dalia, now works alone. If you disagreed with a pair, you could swap people with the button beside each name.
3. Choose "Confirm pairs", and then "Copy for chat" to tell the team.
4. Later, Chen and Bruno finish. On **Board**, send their card to Review with its arrow, or drag it there. The page asks who built it, with Bruno, Chen, Emeka and Hana already ticked from confirmed pairs. Choose "Send to Review", and the card says "Amara reviews".
5. On **Knowledge**, click Chen under "What if they left?" The page says "Timetables would be left unfamiliar. Bruno is closest to knowing it."

When people or cards change during the day, "Change pairs" on Pairs lets you pair again, or take back pairs that were confirmed by mistake. The arrows there show earlier days, and a forecast of the next week. The top bar has Undo and Redo, and buttons to download the board and to open one.

To use it for your own team, choose "Clear it and start your own". Add people under **Team**, with their hours, weekdays, time off and what they already know. Then add cards on Board.

## The rules

Each subject lists its proved rules first, and then those that are left to tests. The proofs have three bounds:

- They cover the answers that the screens are given. What the screens ask for, draw and say is only tested.
- They know only of work that's confirmed or ticked.
- They leave out Undo and Redo, which put back a whole earlier board without asking. They leave out clearing the sample and opening a file too, unless a rule mentions those.

### Pairs

Every proposal, change by hand and confirmation is proved to keep these **rules of the day**:

- Nobody is in two pairs at once, and only those who are in get a card. Only cards in Ready or Building are built. A card has at most two people, who share enough hours. The page's setting for that is three.
- Every card in Building keeps one of its last pair if either is in, whenever that can be done for all the cards at once. The cards in the latest pairs from before that day always do.
- Otherwise a card goes without only for the sake of one that was built at least as recently. So if two cards can only be kept by the same person, that person stays on the one that they built last. When a card goes without, each of its last pair who's in is the only one staying on another card in Building.
- If a card in Building had several pairs on its last day, and any of those people is in, one of them is on it, or on another card in Building that they built on that card's last day.
- A card in Ready may wait, even if it has been built. If it's taken up while one of its last pair is in, one of them is on it.

These are proved too:

- A proposal then gives every other card in Building one of its builders, counting today's, even if people work alone as a result. It doesn't if the rules of the day prevent that, or if it would take the builders off a card that was built at least as recently. A card that has only ticks counts as built longest ago. A change by hand may overrule this.
- The list of pairs has just the people and cards that were chosen. When a card in Building has none of its last pair, the page lists just those of them who are in, each with the card that they're on.
- A card leaves Building only when it's moved, removed or merged away, or when pairs are taken back and no later day has built it.

These are left to tests:

- When two cards want the same person, and were last built at the same time, the more urgent one has them.
- Once cards have their builders, a proposal wants the most pairs, then the most urgent cards, and then to use up the fewest cards. After that it weighs familiarity, rare knowledge, fresh partners and shared hours. Someone left over works alone, and nobody is left idle who could take a card. Forecasts and "Pair again" choose in the same way.
- A change by hand stays for as long as it keeps the rules and the same people are in. Otherwise the page sets it aside, and says so. It isn't saved until it's confirmed, so a reload drops it, and so does clearing or replacing the board.
- Confirmed pairs don't change by themselves. If today's stop fitting, the page says so.

### Builders

These are proved:

- Work enters Review, on its own card or by a merge, only with an answer to "Who built it?" Everyone who's ticked in the answer becomes a builder of the card that has the work. That includes everyone on the team whom confirmed pairs have on it.
- A card forgets a builder only when they're unticked on it, or when pairs are taken back that had them on it or on a card that was merged into it. Taking back pairs never forgets anyone who was ticked, on the form or in an answer, or any builder of a card in Review.

These are left to tests:

- The question starts with the card's builders ticked, and also anyone whom today's unconfirmed pairs have on it, changes by hand included. A box is locked while confirmed pairs have that person on the card, and any other can be unticked.
- Accepting saves the ticks and the move, or the merge, as one Undo step. Canceling changes nothing.
- An older board didn't save the locked ticks of an answer. There, only the cards that are still in Review keep those builders when pairs are taken back.

### Reviewers

These are proved:

- Anyone who's proposed or offered as a reviewer in Review is in, and hasn't built the card. There's no reviewer only when no such person exists, and the reason is right: either everyone built it, or the others are away.
- Unconfirmed pairs carry a warning just when they would use up a card, and it names just that card's possible reviewers. The warning on a move by hand names just the further cards that it would use up.

These are left to tests:

- Pairs and moves that carry a warning are still allowed.
- On the board, a card in Ready or Building names its only possible reviewer, or says that it has none.
- A review is done beside pairing, and doesn't count as a day on the card.

### Reservations

You can **reserve** someone to review a card, and one person can be reserved for several. These are proved:

- A reservation holds just while its person is one of the card's possible reviewers. Otherwise it's **void**, and the reason is right: they have left, or count as a builder. It holds again once they're brought back or unticked.
- Nobody builds a card while their reservation for it holds, so confirming never voids one. This is another rule of the day, even if it costs a pair or leaves them with no card. But it never costs a card its last pair, or its builder.
- In Review, someone whose reservation holds is proposed whenever they're in. While they're away, someone else stands in if anyone can.
- Who's reserved changes only when that's edited on the card's form, when its reviewer is picked in Review, or by a merge. Being proposed reserves nobody.

These are left to tests:

- The form of a new card, or of one in Ready or Building, can reserve, change or release a reviewer. It offers whoever its own boxes leave unticked. In Review, picking someone who's in reserves them, and to release them the card has to go back. Someone who was picked on an older board counts as reserved, whichever stage the card is in now.
- A reserved person can still be ticked, with a note. A void reservation binds nothing, and doesn't count toward how many reviews they have. The card says that it's void, and why, until it's changed or released, or the card is done.
- Reservations also bind an earlier day that was never confirmed. To record that a reserved person did build the card, tick them first.
- The page blames a reservation for someone having no card only if they can't join any other, and would otherwise have been proposed for that one or could have joined it. It blames reservations for a lost pair only if releasing them all would give the proposal more pairs.

### Merges

To merge two cards, open the form of the one that should go, and pick the one that stays. These are proved:

- A merge is offered just when both cards are in Ready, Building or Review. It's made just then too, unless it would take work into Review without an answer. Otherwise nothing changes.
- The picked card gains the parts and ticks that it lacked, and the other's reservation if it has none. A void reservation counts like any other here. The rest of the picked card stays as it was, the other card is removed, and no third card changes or moves.
- Whoever had built either card can't review the one that stays, even if they were reserved for it.
- The rules of the day treat the two as one card, in the picked card's stage, so work that's merged into a card in Ready may wait. Its last pair is the later of the two, or both if they built at the same time.
- Confirmed pairs stay on record as they were.

These are left to tests:

- A merge is one Undo step, and closes the form without saving its edits. Canceling leaves the form open.
- A merge from Ready or Building into Review asks who built the card that goes, and the picked card keeps its own builders.
- Earlier days still show pairs on the card that they had, and those days count in Knowledge as they did. If today's pairs had the card that went, they no longer fit.

### Knowledge and parts

It's proved that a part counts as lost just when someone on the team knows it, and all who do are leaving. These are left to tests:

- A confirmed day on a card counts for each of its parts, and halves every 60 days. Three such days mean knowing a part, and "already knows" is worth nine. Ticks add nothing, and nor do pairs that were taken back.
- Each time that a day's pairs were confirmed counts for an equal share of that day, for everyone.
- A part is listed only while it's on a card in one of the four columns, or someone has days in it that round to more than 0.0, even if they've left. A person's own form still shows all that they said they knew, so that it can be taken off.
- On a card, or under "Already knows", Enter adds the part that was typed: the one of that name, whatever its capitals, or else a new one. Any other suggestion has to be picked, by mouse or arrow keys.

### Dates

Two rules are left to tests. A day when nobody works shows the next working day, and time off shows its year whenever either date is outside this year.

### Saving, files and other tabs

These are proved:

- No person or card is dropped from the record, and no two people, cards or parts get the same id. Only the sample can be cleared.
- The page clears the sample, opens a file, takes back pairs, merges cards or deletes an unreadable board only after someone has answered yes in a dialog.
- Opening a downloaded file gives back the same board, in place of the one that was there. No file or saved board is accepted if it can't be read, repeats an id or has someone in two pairs.
- A change is refused, and leaves the board as it was, if its card has been removed or merged away, or if it was meant for a board that has since been cleared or replaced.

These are left to tests:

- The page says why a change or a file was refused. A saved board that's refused is offered for download until it's dismissed, which deletes it.
- Undo and Redo reach only changes made on the same calendar day. Opening a file is one Undo step. Undoing or redoing a clearing or an opening counts as replacing the board again, and each open form or question knows which board it was opened on.
- Saving a form changes only what was edited in it. If two tabs edit the same title, reservation, name or hours, the later save wins. Undo and taking back pairs don't erase another tab's work either.
- If another tab's Undo has taken a card away, saving its form puts it back, while a question about it saves nothing.
- If another tab moves a card so that a merge would take work into Review, a tab that has heard asks who built it. One that hasn't is refused.

## Limits and known bugs

- The page has no controls for the 60 days, the three days or the three shared hours, so someone who works less than three hours never pairs. Everyone's hours are on one clock, and can't cross midnight.
- The page doesn't know the hour. Someone who leaves at ten, or at four, gets half a day in Knowledge if the rest pair again once, and a whole day if they don't.
- A last pair is always from an earlier day, so the rules don't hold "Pair again" to that morning's pairs.
- The page doesn't remember a proposal that was never confirmed, and works it out afresh after each change. So once one card has gone to Review, the next card's question can tick people who didn't build it and miss those who did. It also ticks nobody from an earlier day that was never confirmed. You can correct the ticks, and confirming in the morning avoids all this.
- The search may miss the best pairs. For six to ten people whose days start up to twelve hours apart, it missed a pair on about one board in 1,000, when that was measured without the rule about builders. It may also pass over a more urgent card when cards have been put back in Ready, or hours don't overlap. It tries every seating only if a reviewer is at stake, and at most twelve people are in.
- A proposal takes about 0.1 s for 22 people, and 0.7 s for 40. If some of them share hours with nobody, that's about 0.4 s and 3 s, and over 10 s for 40 if there are also more cards in Building than pairs. A forecast takes that long for each day ahead, and explaining what reservations cost can take two more proposals.
- The board is in one browser until it's downloaded. Clearing the browser's data erases it, and a browser that's killed can lose its last minute of saves.
- The browser has no lock, so a save in one tab can erase another tab's, and neither says so. That takes two saves close together, but while a tab is busy planning for a large team, they can be seconds apart. It has been seen with 40 people.
- Pairs can say that someone is "staying on" a card when they aren't. That happens on a confirmed day, if a card comes back from Review or two are merged.
- A part's capitals can't be corrected. Once it's been saved as "PAyroll", typing "Payroll" gives that part again, even if it's no longer in use.

## Working on it

Check it with `stet prove` and `stet test`. Each screen has a folder in site/src, and the rules are in site/src/rules:

| Subject | Where to start |
|-|-|
| The board, and what's saved | boards.stet, cards.stet and files.stet |
| The rules of the day | mornings.stet and continuity.stet |
| Choosing pairs | planner.stet, familiarity.stet and merit.stet |
| Builders, reviewers, reservations and merges | builders.stet, reviews.stet, reservations.stet and merges.stet |
| Every change, and what's promised of it | changes.stet and promises.stet |

The compiler checks that only the "Who built it?" dialog can make that answer, and that only `submit`, Undo, Redo and the two functions for unreadable boards write to storage. Those claims are in app.stet. Two claims in pairs/day.stet are only tested: in every page test, they check that a proposal or a forecast keeps the rules, and that its list of pairs matches it.

The tests share their helpers through page_fixtures.tests and rules/fixtures.tests, and stale_forms/ has the tests of forms that stay open while another tab acts. The larger tests of the rules show this much:

- A slow model that tries every plan (rules/slow_model.tests) allows just the same plans on 3,000 small boards, which shows that the rules refuse nothing else. It gives builders to the same cards on 5,000. A third or more of each have reservations. It also agrees after a merge, on those of 1,000 boards that allow the one that's tried.
- The search finds the most pairs for 1,000 small teams over seven days, and for 5,000 teams of four with tangled pasts. It leaves nobody needlessly idle on 1,500 long backlogs.
- With a reviewer at stake, a proposal matches the model's pairs, urgency and cards used up among 3,000 teams of four. The search that larger teams rely on never used up a needless card on 300 crowded boards of six to ten. In each of ten sets of five twelve-week trials, fewer than one finished card in ten has no reviewer.
- The estimate of who knows what agrees with a second way of working it out.

Of Stet's parts, it uses the look, sortable, data_table, undo, uploads' FileButton, avatar, icons, dialog, toasts, tabs, menus, tooltips and MultiSelect. It leaves out shortcuts, since it has few commands and each has a button. The reserved reviewer is a plain `<select>`, since its options are only names.
