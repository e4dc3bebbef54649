.track { display: flex; flex-wrap: wrap; gap: 3px }
.use {
  display: inline-grid;
  place-items: center;
  width: 1.5rem;
  height: 1.5rem;
  border-radius: 50%;
  font-size: 0.7rem;
}
.said { color: #2b2000; background: #f2c14e; font-weight: 700 }
.unsaid { color: var(--muted-foreground); box-shadow: inset 0 0 0 1px var(--border) }
.barred {
  border-radius: 3px;
  color: var(--barred);
  background: var(--barred-tint);
  box-shadow: inset 0 0 0 1px var(--barred);
  text-decoration: line-through;
}
.legend small { display: inline-flex; align-items: center; gap: 0.35rem }
.legend .use { width: 0.9rem; height: 0.9rem }
.asked { color: var(--muted-foreground); overflow-wrap: anywhere }
