.said { margin-top: 0.25rem; font-weight: 600 }
figure {
  margin: 0.4rem 0 0;
  padding-inline-start: 0.75rem;
  border-inline-start: 3px solid var(--border);
  overflow-wrap: anywhere;
}
blockquote { margin: 0; padding: 0; border: 0; color: inherit; font-family: var(--font-heading) }
mark { padding: 0; color: inherit; background: var(--coach-tint); box-shadow: 0 2px var(--primary) }
figcaption { margin: 0; color: var(--muted-foreground); font-size: 0.85rem }
