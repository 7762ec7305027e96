.knowledge { --row-background: var(--sheet); margin-inline: 0; border: 1px solid var(--line); border-radius: 14px; background: var(--sheet) }

/* The table pads its last column, and the one after a number, differently from the rest. */
.knowledge :global(tr > :is(th, td):nth-child(n + 3)) { padding-inline: 0.4rem; text-align: center }

/* A phone has room for three people beside the first two columns. */
@media (max-width: 44rem) {
  .knowledge :global(table) { width: calc(11.15rem + var(--people) * 3.35rem); min-width: 100% }
  .knowledge :global(tr > :is(th, td):nth-child(n)) { padding-inline: 0.15rem }
  .knowledge :global(th:nth-child(1)) { width: 5.75rem }
  .knowledge :global(th:nth-child(2)) { width: 5.4rem }
  .knowledge :global(th:nth-child(n + 3)) { width: 3.35rem }
}

/* A cell fills as someone learns a part, and turns solid once they know it. */
.days {
  display: block;
  padding-block: 0.55rem;
  border-radius: 8px;
  background: linear-gradient(to right, #3d9c8055 var(--filled), var(--paper) 0);
  font-variant-numeric: tabular-nums;
  text-align: center;
}

.knows { background: #17695f; color: white; font-weight: 700 }
.leaving { filter: grayscale(1); opacity: 0.3 }
