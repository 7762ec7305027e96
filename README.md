# Two by Two

A task board that chooses each day's programming pairs. It keeps someone familiar on every card, and spreads what only one person knows. It has no server, saves in the browser, and opens on a sample team.

- **Pairs:** mark who's away, swap people if you like, and confirm. Only confirmed days count. The arrows show earlier days, and a forecast of the next week.
- **Board:** add cards, name their parts, and drag them through Ready, Building, Review and Done.
- **Knowledge:** see who knows each part, and pick people to see what would be lost if they left.
- **Team:** set hours, weekdays, time off and what people already know.

It's written in Stet, whose pages are experimental. Serve it with `stet run`, and check it with `stet prove` and `stet test`. The rules are in site/src/rules, and each screen has a folder beside that.

## The rules

These are proved:

- Nobody is in two pairs at once, in any plan.
- In pairs that are proposed, changed by hand or being confirmed, every continuing card keeps one of its last pair whenever either is available, if any plan can do that for all of them. If none can, the cards that were built most recently keep theirs. Nobody in them is away, and none builds a card that's in review or done.
- A proposed reviewer is available, and has never been recorded as building the card. There's no reviewer only when no such person exists, and the reason is right: either everyone built it, or the others are away.
- A part counts as lost just when someone knows it and all who do are leaving. The estimate of who knows it is only tested.

Also only tested are which of the allowed plans is chosen, and all that the page draws and saves. The search may miss the best plan, though on 1,000 small test teams it finds as many pairs as trying every plan does.

## Where the brief was silent

- A card's "yesterday's pair" is the last pair that was confirmed on that card before the day, however long ago. So Monday follows Friday even if someone else worked on Saturday, and a card that comes back from review gets one of its pair back.
- A day when nobody works shows the next working day.
- A day on a card counts for each of its parts, and halves every 60 days. Three such days mean knowing a part, and "already knows" is worth nine. Pairing again at midday splits the day.
- A pair shares at least three hours. Hours are on one clock, and can't cross midnight. Someone left over works alone.
- The planner wants the most pairs first, and then the most urgent cards. After that it weighs familiarity, rare knowledge, fresh partners and shared hours.
- A review is done beside pairing, and doesn't count as a day on the card.
- Confirmed pairs don't change by themselves. If today's stop fitting, the page says so.

## Stet's parts

It uses the look, sortable, data_table, undo, avatar, icons, dialog, toasts, tabs, menus, tooltips and MultiSelect. It leaves out shortcuts, since it has few commands and each has a button.
