.pairs { display: grid; grid-template-columns: repeat(auto-fill, minmax(min(20rem, 100%), 1fr)); gap: 1rem }
.pairs:empty { display: none }

.morning { display: grid; grid-template-columns: minmax(0, 1fr); gap: 1.5rem 2rem; align-items: start }

@media (min-width: 68rem) {
  .morning { grid-template-columns: minmax(0, 1fr) 21rem }
}
