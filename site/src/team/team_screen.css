.profiles { display: grid; grid-template-columns: repeat(auto-fill, minmax(17rem, 1fr)); gap: 1rem }

.profile {
  --face: 2.5rem;
  display: flex;
  flex-direction: column;
  gap: 0.65rem;
  padding: 1rem;
  border: 1px solid var(--line);
  border-radius: 14px;
  background: var(--sheet);
}

.profile header { display: grid; grid-template-columns: auto 1fr auto; align-items: center; gap: 0.65rem; overflow-wrap: anywhere }
.profile footer { margin-top: auto }
.sample { margin: -0.75rem 0 0.75rem }
