.lanes { display: grid; grid-template-columns: repeat(auto-fit, minmax(14rem, 1fr)); gap: 1rem; outline: none }

.lane { display: flex; flex-direction: column; gap: 0.7rem; padding: 0.75rem; border-top: 4px solid #a39a89; border-radius: 12px; background: var(--well) }
.lane-building { border-color: #e0a030 }
.lane-review { border-color: #8b78d0 }
.lane-done { border-color: #3d9c80 }
h2 small { margin-left: 0.3rem; color: var(--muted-foreground); font: 0.9rem var(--font-sans) }

.lane :global(ul) { display: flex; flex: 1; flex-direction: column; gap: 0.6rem; min-height: 3rem }
.lane :global(ul > li) { align-items: start; padding: 0.7rem 0.5rem 0.4rem 0.3rem; border-radius: 10px; background: var(--sheet); box-shadow: var(--lift) }

.ticket { display: grid; flex: 1; gap: 0.45rem; min-width: 0; overflow-wrap: anywhere }
h3 { font-size: 0.95rem }
footer { display: flex; align-items: center; justify-content: end }
.crew { color: var(--good); font-weight: 600 }
.builders { --face: 1.35rem; display: flex; flex: 1; flex-wrap: wrap; gap: 1px }
.ticket :global(.notice) { padding: 0.35rem 0.6rem; font-size: 0.85rem }
