.knowledge { --row-background: var(--sheet); margin-inline: 0; border: 1px solid var(--line); border-radius: 14px; background: var(--sheet) }

/* A cell fills as someone learns a part, and turns solid once they know it. */
.days {
  display: block;
  min-width: 3.2rem;
  padding-block: 0.55rem;
  border-radius: 8px;
  background: linear-gradient(to right, #3d9c8055 var(--filled), var(--paper) 0);
  font-variant-numeric: tabular-nums;
  text-align: center;
}

.knows { background: #17695f; color: white; font-weight: 700 }
.leaving { filter: grayscale(1); opacity: 0.3 }
