# Two by Two

A task board that chooses each day's programming pairs. It keeps someone familiar on every card, and spreads what only one person knows. It has no server, saves in the browser, and opens on a sample team.

- **Pairs:** mark who's away, swap people if you like, and confirm. Only confirmed days count. The arrows show earlier days, and a forecast of the next week.
- **Board:** add cards, name their parts, and drag them through Ready, Building, Review and Done.
- **Knowledge:** see who knows each part, and pick people to see what would be lost if they left.
- **Team:** set hours, weekdays, time off and what people already know.

It's written in Stet, whose pages are experimental. Serve it with `stet run`, and check it with `stet prove` and `stet test`. The rules are in site/src/rules, and each screen has a folder beside that.

## Open questions

1. **Should a day that was never confirmed still bar its pairs from reviewing?** The page proposes Di for Refunds, nobody presses Confirm, and Refunds goes to Review. The page may then propose Di as its reviewer, since it has no record of her work. Recording the day afterward doesn't help: a forgotten day is planned from the cards as they stand now, so it can't include one in Review or Done, and it may start a Ready card that nobody touched. For now, tick her on the card's form. The page could instead ask who built a card as it enters Review, or record each proposal unless it's taken back.
2. **Does keeping someone familiar matter more than pairing, beyond yesterday's pair?** For now, pairs come first, and the page names any card that's left waiting. So a card can wait while someone who built it two days ago pairs elsewhere, if yesterday's pair is away. A card that was started this morning can also be dropped by "Pair again", though both its builders are in. Keeping such cards would mean more people working alone.
3. **Which card gets the one person who's wanted on two?** The brief says that every continuing card keeps one of yesterday's pair whenever either is available, and also that nobody is in two pairs. Both can't hold if Ada and Ben built two cards yesterday, both are still in Building, and Ben is away. For now Ada stays on the one that she built last, and anyone may take the other. If two cards were built in the same session, the more urgent comes first.
4. **Is one copy in one browser enough?** There's no export. Clearing the browser's data erases the board, and a browser that's killed can lose its last minute of saves. A board that can't be read is replaced by the sample at the next change, and survives only under the storage key "board.unread". Downloading and opening a file would cover all but the last minute.
5. **Should a team be able to change the settings, and rename or remove a part?** The page has no controls for them. So a mistyped part stays under "Nobody knows" for good, and someone who works less than three hours a day never pairs.

## The rules

These are proved:

- Nobody is in two pairs at once, in any plan.
- The planner's pairs, a change by hand and the pairs that Confirm records all keep the rules of the day (rules/continuity.stet, mornings.stet and drafts.stet):
  - Every card in Building keeps one of its last pair whenever either is available, if any plan at all can do that for every card. If none can, a card goes without only for the sake of one that was built at least as recently, and only while each of its last pair who's in is the only one staying on another card in Building. The cards of the last pairs that were confirmed before that day never go without. None of this binds the afternoon to the same day's morning.
  - While anyone is in who built a card in Building on its last day, one of those people is on it, or else is on another card in Building that they built on that card's last day.
  - A card that was put back in Ready may wait. If it's taken up while one of its last pair is in, one of them is on it.
  - Nobody in them is away, and nobody builds a card that's in review, done or removed. A card has at most two people, who share enough hours.
- The list of pairs that the screen draws from has just the plan's cards, each with just the plan's people (rules/pairings.stet).
- Anyone who's proposed or offered as a reviewer is available, and isn't recorded as having built the card. There's no reviewer only when no such person exists, and the reason is right: either everyone built it, or the others are away.
- No change forgets who built a card, except unticking that builder on that card, taking back pairs that had them on it, or clearing the sample. No change drops a person or a card from the record, or gives two of them one id, and only the sample can be cleared (rules/changes.stet).
- A card leaves Building only when it's moved or removed, when the sample is cleared, or when pairs are taken back and no later day has built it.
- The page clears the sample or takes back pairs only after someone has answered yes in a dialog (app.stet).
- A part counts as lost just when someone on the team knows it and all who do are leaving. The estimate of who knows it is only tested.

The compiler also checks that the board is only saved by `change`, Undo and Redo, in state.stet. Undo and Redo put back a whole earlier board, so they can forget a builder or move a card too, and they don't ask first.

These are only tested:

- That the page passes the rules the right board, day and plan, draws their answers, and saves what was asked for. Two tested claims in pairs/day.stet check, in every page test, that a proposal or a forecast keeps the rules and that its list of pairs matches it.
- That the rules refuse nothing else, and how they break a tie. A model that tries every plan agrees with them on 2,000 small boards.
- Which of the allowed plans is chosen. Each preference has a test of what it's worth. Nobody is left idle who could take a card, on 1,000 long backlogs. The search may miss the best plan: it finds the most pairs for 1,000 small teams over seven days, and for 5,000 teams of four with tangled pasts. For six to ten people whose days start up to twelve hours apart, it misses a pair on about one board in 1,000. It may also pass over a more urgent card when cards have been put back in Ready, or hours don't overlap.
- The estimate of who knows what, against a second way of working it out.
- That a stale tab's form, Undo, or taking back pairs doesn't erase another tab's work. The browser has no lock, so of two saves within a few milliseconds, one may still be lost.

A saved board is checked as it's read, and is refused if a plan has someone in two pairs. Its ids aren't checked for repeats. The page never repeats one, but in a board that was edited by hand, two people with one id are drawn in one seat.

A proposal takes about 0.1 s for 22 people, and 0.7 s for 40. If some of them share hours with nobody, that's up to 0.4 s and 3 s. A forecast takes that long for each day ahead.

## Where the brief was silent

- A card's "yesterday's pair" is the last pair that was confirmed on that card before the day, however long ago. So Monday follows Friday even if someone else worked on Saturday, and a card that comes back from review gets one of its pair back. If the card had several pairs on that day, it's the last of them that has someone in.
- A day when nobody works shows the next working day.
- A day on a card counts for each of its parts, and halves every 60 days. Three such days mean knowing a part, and "already knows" is worth nine. Pairing again at midday splits the day.
- A pair shares at least three hours. Hours are on one clock, and can't cross midnight. Someone left over works alone.
- The planner wants the most pairs first, and then the most urgent cards. After that it weighs familiarity, rare knowledge, fresh partners and shared hours.
- A review is done beside pairing, and doesn't count as a day on the card.
- Saving a form changes only what was edited in it. If two tabs edit the same title, name or hours, the later save wins.
- A change by hand stays for as long as it keeps the rules and the same people are in. Otherwise the page sets it aside, and says so. It isn't saved until it's confirmed, so a reload drops it.
- Confirmed pairs don't change by themselves. If today's stop fitting, the page says so.

## Stet's parts

It uses the look, sortable, data_table, undo, avatar, icons, dialog, toasts, tabs, menus, tooltips and MultiSelect. It leaves out shortcuts, since it has few commands and each has a button.
