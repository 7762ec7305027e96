# Two by Two

A task board that chooses each day's programming pairs. It keeps someone familiar on every card, and spreads what only one person knows. It has no server, saves in the browser, and opens on a sample team.

- **Pairs:** mark who's away, swap people if you like, and confirm. Only confirmed days count. The arrows show earlier days, and a forecast of the next week.
- **Board:** add cards, name their parts, reserve their reviewers, merge two that are the same work, and drag them through Ready, Building, Review and Done.
- **Knowledge:** see who knows each part, and pick people to see what would be lost if they left.
- **Team:** set hours, weekdays, time off and what people already know.

The top bar has Undo and Redo, and buttons to download the board and to open one.

It's written in Stet, whose pages are experimental. Serve it with `stet run`, and check it with `stet prove` and `stet test`. The rules are in site/src/rules, and each screen has a folder beside that.

## What the owner has decided

- **The page knows only what's confirmed or ticked.** So whenever a card enters Review from another stage, by button or by drag, it first asks who built it. Recorded builders are ticked as on the card's form. Anyone whom today's unconfirmed pairs have on it, changes by hand included, starts ticked too, and can be unticked. Accepting saves the ticks and the move as one Undo step, and canceling changes nothing. Ticks add no knowledge.
- **Everyone who's shown ticked in that answer stays a builder** until they're unticked on the card, even if their pairs are taken back. The day still leaves Knowledge.
- **Familiarity comes before pairing.** Yesterday's pairs are served first. Then a proposal gives every other card in Building someone who has built it, today included, if one is in and can be spared, even if people then work alone. If not all can be served, the card built last comes first, and then the more urgent. A change by hand may overrule this, but not the rules of the day.
- **Someone who's wanted on two cards** stays on the one that they built last, or on the more urgent if both were built in one session. Whenever a card in Building goes without its last pair though one of them is in, the page says who, and which card kept them.
- **Proposals save a reviewer.** A card's *possible reviewers* are those on the team, in or away, who haven't built it. Pairs *use up* a card if it has some before them, and none after. After builders, the most pairs and the most urgent cards, a proposal uses up as few cards as it can. So do forecasts and "Pair again".
- **The page warns in time.** Unconfirmed pairs that would use up a card say so, and name its last possible reviewers. A move by hand that would use up another card says so in the menu. Both are allowed. On the board, a card in Ready or Building names its only possible reviewer, or says that it has none.
- **A reviewer can be reserved,** changed or released on a card's form, in Ready or Building. One person may be reserved for several cards. Keeping them off the card is a rule of the day, even if it costs a pair or leaves them with no card, which the page then explains.
- **In Review,** the reserved person is proposed whenever they're in. While they're away someone stands in, and the reservation is kept. Picking a reviewer there reserves them, and being proposed doesn't.
- **A reservation is void** while its person has left or counts as a builder. They can still be ticked as one, with a note. A void reservation binds nothing, and the card says so and why, until it's changed or released, or the card is done.
- **Two cards can be merged** from the form of the one that goes, if both are in Ready, Building or Review. The page asks first, and a yes closes the form without saving its edits. The picked card keeps its title, stage, place and reviewer, gains the parts that it lacked, and takes over the other's reservation if it has none. Days on the other card count in Knowledge as they did. A merge is one Undo step. If either card has meanwhile been removed, merged away or finished, nothing changes, and the page says so.
- **Merging a card in Ready or Building into one in Review** also asks who built the card that goes, with the same starting ticks as if it were sent there. Accepting saves the ticks and the merge as one Undo step. Canceling changes nothing, and leaves the form open. The picked card keeps its own builders.
- **The search for pairs stays as it is,** though it may pass over a more urgent card.
- **The whole board can be downloaded as a file, and opened again.** Opening asks first, replaces the board, and is one Undo step. A file is refused, with the reason, if it can't be read, repeats an id or has someone in two pairs. A saved board with any of those faults is unreadable, and is offered for download until it's dismissed.
- **A part is listed** only while it's on a card in one of the four columns, or someone has days in it.
- **Enter adds the part that was typed,** on a card or under "Already knows": the one of that name, whatever its capitals, or else a new one. Any other suggestion has to be picked, by mouse or arrow keys.
- **Undo and Redo** reach only changes made on the same calendar day.
- **A form or a question** that was opened before the board was cleared or replaced saves nothing, and says so. The same goes for one whose card has meanwhile been merged away or removed.
- **Time off** shows its year whenever either date is outside this year.

## The rules

The rules below are proved, within three bounds:

- "Built" means confirmed or ticked. The page can't know of any other work.
- The rules about changes leave out Undo and Redo, which put back a whole earlier board without asking. They also leave out replacing the board, by clearing the sample or opening a file, unless they mention it.
- The proofs cover the answers that the screens are given. What the screens ask for, and what they draw, is only tested.

**Pairs** (rules/continuity.stet, mornings.stet, familiarity.stet and pairings.stet)

- Nobody is in two pairs at once.
- A proposal, a change by hand and the pairs that Confirm records all keep the *rules of the day*:
  - Nobody who's away is in a pair, and nobody builds a card that's in review, done or removed. A card has at most two people, who share enough hours.
  - Every card in Building keeps one of its last pair if either is in, whenever that can be done for all the cards at once. The cards in the last pairs that were confirmed before that day always do. A last pair is always from an earlier day, so this doesn't hold "Pair again" to that morning's pairs.
  - When it can't be done, a card goes without only for the sake of one that was built at least as recently. Each of its last pair who's in is then the only one staying on another card in Building.
  - If a card in Building had several pairs on its last day, and any of those people is in, one of them is on it, or on another card in Building that they built on that card's last day.
  - A card in Ready may wait, even if it has been built. If it's taken up while one of its last pair is in, one of them is on it.
  - Nobody builds a card while their reservation for it holds, so confirming never voids one. Reserving or saving a reviewer never costs a card its last pair.
- A proposal gives each card in Building one of its builders, unless the rules of the day prevent it, or it would take the builders off a card that was built at least as recently. A reservation never costs a card its builder. That a tie goes to the more urgent card is only tested.
- The list of pairs has just the people and cards that were chosen.
- When a card in Building has none of its last pair, the list of whom it goes without has just those of them who are in, each with the card that they're on.

**Reviewers** (rules/reviews.stet, reservations.stet and days.stet)

- Anyone who's proposed or offered as a reviewer in Review is in, and hasn't built the card. There's no reviewer only when no such person exists, and the reason is right: either everyone built it, or the others are away.
- A card's possible reviewers are just those on the team who haven't built it.
- A pair's warning comes just when confirming would take away the card's last possible reviewers, and names just those people. A move's warning names just the further cards that it would use up.
- A reservation holds just while its person is on the team and hasn't built the card, and the reason for a void one is right. In Review, a person whose reservation holds is proposed whenever they're in.

**Changes** (rules/changes.stet)

- A card's work enters Review, on that card or by a merge, only with an answer to "Who built it?" Whoever is ticked then counts as having built the card that has the work. That includes everyone on the team whom confirmed pairs have on it. Which other boxes start ticked is only tested.
- A card forgets a builder only when they're unticked on it, or when pairs are taken back that had them on it, or on a card that was merged into it. Taking back pairs never forgets someone who was ticked, or any builder of a card in Review. A card that's merged away passes its builders on.
- Who's reserved for a card changes only when that's edited on its form, when its reviewer is picked, or when a card is merged into it while it has nobody reserved. That the form and the pick save the choice is only tested.
- A card leaves Building only when it's moved, removed or merged away, or when pairs are taken back and no later day has built it.
- An edit, an answer or a move for a card that has been removed or merged away is refused, and leaves the board as it was. That the page then says so is only tested.
- No person or card is dropped from the record, and no two people, cards or parts get the same id. Only the sample can be cleared.
- The page clears the sample, opens a file, takes back pairs, merges cards or deletes an unreadable board only after someone has answered yes in a dialog (app.stet).

**Merges** (rules/merges.stet)

- A merge is offered just when both cards are in Ready, Building or Review. It's made just then too, unless it would take work into Review without an answer. Otherwise nothing changes.
- The picked card ends with just the parts and ticks of both, and with the other's reservation if it had none. The rest of it stays as it was, the other card is removed, and no third card changes or moves.
- Nobody who had built either card by then can review the one that stays.
- The rules of the day treat the two as one card, in the picked card's stage, with the later of their last pairs. So work that's merged into a card in Ready may wait.
- Confirmed pairs stay on record as they were. That Knowledge and earlier days go by that record is only tested.

**Files** (rules/files.stet)

- Opening a downloaded file gives back the same board. No file or saved board is accepted if it repeats an id or has someone in two pairs.
- A change that was meant for a board that has since been cleared or replaced changes nothing. That each form knows which board it was opened on, even across Undo and Redo, is only tested.

**Knowledge** (rules/knowledge.stet)

- A part counts as lost just when someone on the team knows it and all who do are leaving. The estimate of who knows it is only tested.

The compiler also checks that only the "Who built it?" dialog can make that answer, and that storage is only written by `submit`, Undo and Redo, in state.stet, and by the two functions in backup.stet that move and delete unreadable boards.

These are only tested:

- That the page passes the rules the right board, day and plan, draws their answers, and saves what was asked for. Two tested claims in pairs/day.stet check, in every page test, that a proposal or a forecast keeps the rules and that its list of pairs matches it.
- That the rules refuse nothing else, and how they break a tie. A model that tries every plan agrees with them on 3,000 small boards, and with the cards that a proposal gives builders to on 5,000. A third or more of each are made with reservations. It also agrees after a merge, on those of 1,000 boards that allow the one that's tried.
- Which of the allowed plans is chosen. Each preference has a test of what it's worth. Nobody is left idle who could take a card, on 1,000 long backlogs. The search may miss the best plan: it finds the most pairs that keep the builders for 1,000 small teams over seven days, and for 5,000 teams of four with tangled pasts. For six to ten people whose days start up to twelve hours apart, it missed a pair on about one board in 1,000, when that was measured without the rule about builders. It may also pass over a more urgent card when cards have been put back in Ready, or hours don't overlap.
- That a proposal uses up the fewest cards. When someone who's in is reserved, or a pair could use up a card, the planner tries every seating of up to twelve people. Among 3,000 teams of four, it matches the model's pairs, urgency and cards used up on every such morning. With more people in, it has only the search above, which never used up a needless card on 300 crowded boards of six to ten. In each of ten sets of five twelve-week trials, fewer than one finished card in ten has no reviewer. In the first set it's 1 of 119.
- Whom a card's form offers to reserve, and when the page says that a reservation costs a pair or leaves someone with no card.
- The estimate of who knows what, against a second way of working it out, and that nobody gets more of a day than their share.
- That Undo puts both cards of a merge back as they were, and that a merge saves none of its form's edits.
- Which part Enter adds, which parts are listed, the year on time off, the reason that's given for refusing a file, that an unreadable board stays on offer, and that Undo and Redo stop at midnight.
- That a stale tab's form, Undo, or taking back pairs doesn't erase another tab's work. A save can still be lost, as the limits say.

## Limits

- The three settings are fixed, and the page has no controls for them: days halve every 60, it takes three to know a part, and a pair shares three hours. So someone who works less than that never pairs.
- The page doesn't know the hour. So each time that a day's pairs were confirmed counts for an equal share of that day in Knowledge, for everyone, and on days already recorded too. Someone who leaves at ten, or at four, gets half a day if the rest pair again once, and a whole day if they don't.
- The board is in one browser until it's downloaded. Clearing the browser's data erases it, and a browser that's killed can lose its last minute of saves.
- The browser has no lock, so a save in one tab can erase another tab's, and neither says so. That takes two saves close together, but while a tab is busy planning for a large team, they can be seconds apart. It has been seen with 40 people.
- The page doesn't remember a proposal that was never confirmed, as the owner has decided. Such pairs are worked out afresh after each change. So once one card has gone to Review, the others' pairs may be reshuffled, and the next card's question can tick people who didn't build it and miss those who did. It also doesn't tick anyone from an earlier day that was never confirmed. The team is always asked, and can correct the ticks. Confirming in the morning avoids all this.
- A proposal takes about 0.1 s for 22 people, and 0.7 s for 40. If some of them share hours with nobody, that's about 0.4 s and 3 s, and over 10 s for 40 if there are also more cards in Building than pairs. A forecast takes that long for each day ahead. If there are reservations and people are left unpaired, explaining their cost can take two more proposals.
- Pairs can say that someone is "staying on" a card when they aren't. That happens on a confirmed day, if a card comes back from Review or two are merged.
- A part's capitals can't be corrected. Once it's been saved as "PAyroll", typing "Payroll" gives that part again, even if it's no longer in use.

## Where the brief was silent

- A card's "yesterday's pair" is the last pair that was confirmed on that card before the day, however long ago. That's so even if it was one person on a Saturday, so Monday follows Friday only on cards that nobody built in between. A card that comes back from review gets one of its pair back. If the card had several pairs on that day, it's the last of them that has someone in.
- A day when nobody works shows the next working day.
- A day on a card counts for each of its parts, and halves every 60 days. Three such days mean knowing a part, and "already knows" is worth nine.
- A pair shares at least three hours. Hours are on one clock, and can't cross midnight. Someone left over works alone.
- A card's builders are those in its confirmed pairs, and those who are ticked on it. A card that has only ticks counts as built longest ago.
- Once cards have their builders, the planner wants the most pairs, then the most urgent cards, and then to use up the fewest. After that it weighs familiarity, rare knowledge, fresh partners and shared hours.
- A named builder's box stays locked while confirmed pairs have them on the card. An older board didn't note whom the team had named, so there it's only the cards still in Review that keep their builders when pairs are taken back.
- The form for a new card can reserve a reviewer too. A form offers whoever its own boxes leave unticked. In Review a reservation is changed by picking someone who's in, and to release one, the card has to go back.
- A void reservation holds again once its person is brought back or unticked. It doesn't count toward how many reviews they have.
- A reviewer who was picked on an older board counts as reserved, whichever stage the card is in now.
- Reservations also bind the pairs for an earlier day that was never confirmed. To record that a reserved person did build the card, tick them first.
- The page blames a reservation for someone having no card only if they can't join any other, and would otherwise have been proposed for that one or could have joined it. It blames reservations for a lost pair only if releasing them all would give the proposal more pairs.
- Merged cards are one card, so whoever built either has built it, and can't review it. That holds even for its reserved reviewer, whose reservation is then void. Its last pair is the later of the two cards', or both pairs if they built in one session.
- If another tab moves a card so that a merge would take work into Review, a tab that has heard asks who built it. One that hasn't changes nothing, and says so.
- In a merge, a void reservation counts like any other: the picked card keeps its own, or takes over the other's.
- Pairs that were confirmed before a merge are still shown on the card that they had. If today's had the card that went, the page says that they no longer fit.
- A review is done beside pairing, and doesn't count as a day on the card.
- Saving a form changes only what was edited in it. If another tab's Undo has taken its card away, saving puts the card back, while a question about that card saves nothing and says so. If two tabs edit the same title, reservation, name or hours, the later save wins.
- A change by hand stays for as long as it keeps the rules and the same people are in. Otherwise the page sets it aside, and says so. It isn't saved until it's confirmed, so a reload drops it, and so does clearing or replacing the board.
- Confirmed pairs don't change by themselves. If today's stop fitting, the page says so.
- Days in a part count toward listing it until they round to 0.0, even if that person has left. A person's own form still shows all that they said they knew, so that it can be taken off.
- Undoing or redoing a clearing or an opening counts as replacing the board again.
- Dismissing an unreadable board deletes it, so the page asks first.

## Stet's parts

It uses the look, sortable, data_table, undo, uploads' FileButton, avatar, icons, dialog, toasts, tabs, menus, tooltips and MultiSelect. MultiSelect gives Enter to its first option, so the list of parts starts with what was typed. It leaves out shortcuts, since it has few commands and each has a button. The reserved reviewer is a plain `<select>`, since its options are only names.
