.answer { display: grid; gap: 0.9rem; overflow-wrap: anywhere }
blockquote {
  margin: 0;
  padding: 0;
  border: 0;
  color: inherit;
  font: 1.25rem / 1.6 var(--font-heading);
  white-space: pre-line;
}
blockquote :global(mark) {
  padding: 0;
  color: inherit;
  background: var(--repeat-tint);
  box-shadow: 0 2px var(--repeat);
}
.scoring { gap: 0.4rem 0.75rem }
.scoring s { color: var(--muted-foreground); font-family: var(--font-heading); text-decoration-color: var(--barred) }
.byline :global(a) { font-weight: 600 }
.answer > :global(*) { margin-block: 0 }
