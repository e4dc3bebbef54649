h2 label { font: inherit }

/* These two have to wrap their text at the same places. The underlay sets the height. */
.script { position: relative; border-radius: var(--radius); background: var(--background) }
.underlay, textarea {
  box-sizing: border-box;
  padding: 0.75rem 1rem;
  font: 1.25rem / 1.6 var(--font-heading);
  letter-spacing: normal;
  white-space: pre-wrap;
  overflow-wrap: anywhere;
}
.underlay { min-height: 11rem; border: 1px solid transparent; color: transparent }
.underlay::after { content: "\200b" }
.underlay :global(mark) {
  color: transparent;
  background: var(--barred-tint);
  box-shadow: 0 2px var(--barred);
}
textarea {
  position: absolute;
  inset: 0;
  width: 100%;
  height: 100%;
  max-height: none;
  overflow: hidden;
  background: transparent;
  resize: none;
}

.verdict { display: flex; align-items: baseline; justify-content: space-between; gap: 1rem }
.verdict p { margin: 0; overflow-wrap: anywhere }
.verdict small { flex: none }
