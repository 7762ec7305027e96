@import "stet/look";

@palette { color: #17695f; gray: warm }

:root {
  --radius: 10px;
  --font-heading: "Iowan Old Style", Charter, "Bitstream Charter", Georgia, serif;
  --paper: light-dark(#f6f2ea, #171614);
  --sheet: light-dark(#fffefb, #23211e);
  --well: light-dark(#ece6da, #2e2b27);
  --line: light-dark(#e0d8c9, #3a3631);
  --good: light-dark(#13604f, #86d9c0);
  --good-wash: light-dark(#e0f2e9, #1b352d);
  --risk: light-dark(#8a4b00, #f5be6b);
  --risk-wash: light-dark(#fdeed0, #3d2d14);
  --loss: light-dark(#a62a21, #ffa197);
  --loss-wash: light-dark(#fce4df, #43201c);
  --lift: 0 1px 2px #3c2d1414, 0 6px 18px -8px #3c2d1426;
}

html, body { background: var(--paper) }
h1 { font-size: clamp(1.5rem, 4vw, 2.2rem); letter-spacing: -0.01em }
h2 { font-size: 1.15rem }
h1, h2, h3, p { margin: 0 }

/* The frame */
.app { --margin: max(1rem, min(2rem, 3vw), (100vw - 80rem) / 2) }
.app > main { padding: 1.75rem var(--margin) 4rem }

.top-bar {
  display: flex;
  flex-wrap: wrap;
  align-items: center;
  gap: 0 2.5rem;
  min-height: 3.5rem;
  padding-inline: var(--margin);
  border-bottom: 1px solid var(--line);
  background: var(--sheet);
}

.logo { display: flex; align-items: center; gap: 0.5rem; font: 700 1.2rem var(--font-heading) }
.logo svg { width: 1.6rem; height: 1.6rem; color: var(--good) }
.tools { display: flex; margin-left: auto }

.screen-head {
  display: flex;
  flex-wrap: wrap;
  align-items: center;
  justify-content: space-between;
  gap: 0.75rem 1.5rem;
  margin-bottom: 1.25rem;
}

/* People and parts */
.app .face {
  flex: none;
  width: var(--face, 1.75rem);
  height: var(--face, 1.75rem);
  background: light-dark(oklch(0.87 0.09 var(--hue)), oklch(0.44 0.09 var(--hue)));
  color: light-dark(oklch(0.32 0.08 var(--hue)), oklch(0.96 0.03 var(--hue)));
  font-size: calc(var(--face, 1.75rem) * 0.44);
  font-weight: 700;
}

.tags { display: flex; flex-wrap: wrap; gap: 0.3rem }
.tag { padding: 0.05rem 0.5rem; border-radius: 5px; background: var(--well); font-size: 0.78rem; overflow-wrap: anywhere }

.hours { position: relative; display: block; height: 0.5rem; border-radius: 1rem; background: var(--paper) }
.hours > span { position: absolute; inset-block: 0; border-radius: inherit; background: oklch(0.7 0.12 var(--hue)) }
.hours > .own:not(:only-child) { opacity: 0.3 }

.people-row { display: flex; flex-wrap: wrap; align-items: center; gap: 0.4rem; margin-bottom: 1.25rem }
.people-row > span { margin-right: 0.4rem }
.person-chip { gap: 0.4rem; padding: 0.2rem 0.75rem 0.2rem 0.2rem; border: 1px solid var(--line); border-radius: 2rem; background: var(--sheet) }
.person-chip:hover { border-color: var(--muted-foreground) }
.person-chip.struck { border-style: dashed; border-color: var(--muted-foreground); background: none; color: var(--muted-foreground) }
.struck .face { filter: grayscale(1); opacity: 0.6 }
.struck .name { text-decoration: line-through }

.reservation { display: flex; gap: 0.4rem; color: var(--good); font-size: 0.85rem; font-weight: 600 }
.reservation svg { flex: none; margin-top: 0.2em }

/* Tones */
.good { background: var(--good-wash); color: var(--good) }
.risk, .notice { background: var(--risk-wash); color: var(--risk) }
.loss { background: var(--loss-wash); color: var(--loss) }

.notice {
  display: flex;
  flex-wrap: wrap;
  align-items: center;
  justify-content: space-between;
  gap: 0.5rem;
  padding: 0.55rem 0.8rem;
  border-radius: var(--radius);
}

/* Panels */
.panels { display: grid; grid-template-columns: minmax(0, 1fr); gap: 1rem }
.panel { min-width: 0; padding: 1rem 1.1rem; border: 1px solid var(--line); border-radius: 14px }
.panel > * + * { margin-top: 0.7rem }
.entry { display: grid; gap: 0.4rem; padding-top: 0.7rem; border-top: 1px dashed var(--line); overflow-wrap: anywhere }
.entry.with-face { grid-template-columns: auto 1fr; gap: 0.65rem; align-items: center }

/* Tabs */
.top-bar [role="tablist"] { align-self: stretch; margin: 0; border: 0; box-shadow: none }
.top-bar [role="tab"] { height: auto; min-height: 2.75rem; font-size: 0.95rem }
[role="tabpanel"] { margin: 0; padding: 0 }

@media (max-width: 44rem) {
  .top-bar { padding-top: 0.4rem }
  .top-bar [role="tablist"] { order: 1; width: 100%; justify-content: space-between }
}

/* A move's reason or warning goes below it if there's no room beside it. */
[role="menuitem"]:has(> small) { flex-wrap: wrap; row-gap: 0; height: auto; padding-block: 0.3rem; white-space: normal }

/* Forms */
.field { display: grid; gap: 0.35rem }
fieldset.choices { display: flex; flex-flow: row wrap; gap: 0.4rem 1rem }
