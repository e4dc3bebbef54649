.ball {
  display: inline-grid;
  flex: none;
  place-items: center;
  width: 2.4em;
  height: 2.4em;
  border-radius: 50%;
  color: #2b2a26;
  background: #e6e1d3;
  font-weight: 700;
}
.four { color: white; background: #1f5fa8 }
.six { color: white; background: #6b3fa0 }
.wicket { color: white; background: #b3261e }
.appeal { background: #f2c14e }

.moment {
  display: grid;
  gap: 1rem;
  padding: clamp(1rem, 3vw, 2rem);
  border-radius: calc(var(--radius) * 1.5);
  color: var(--cream);
  background: var(--mown-grass);
  overflow-wrap: anywhere;
}
.moment p { margin: 0 }
.moment .ball { font-size: 1.35rem; box-shadow: 0 0 0 2px var(--cream) }
.heading { display: flex; align-items: center; gap: 1rem }
hgroup p { color: #c5dccd; font-size: 0.8rem; letter-spacing: 0.08em; text-transform: uppercase }
.description { max-width: 48rem; font-size: 1.15rem; line-height: 1.55; white-space: pre-line }
.situation {
  padding: 0.35rem 0.75rem;
  border-radius: 4px;
  color: #f7d774;
  background: #0c2418;
  font: 0.85rem ui-monospace, monospace;
}
.moment :global(.primary) { color: #16412c; background: var(--cream) }
