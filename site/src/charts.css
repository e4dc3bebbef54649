.chart { display: flex; margin: 0; padding: 0; overflow-x: auto; list-style: none }
.chart li {
  display: flex;
  flex: 1 0 2.4rem;
  flex-direction: column;
  align-items: center;
  justify-content: end;
  margin: 0;
  font-size: 0.85rem;
}
.chart a {
  width: 100%;
  padding-block: 0.35rem;
  border-top: 1px solid var(--border);
  color: var(--muted-foreground);
  text-align: center;
  text-decoration: none;
}
.percent { font-weight: 600 }
.column { width: min(60%, 3rem); border-radius: 4px 4px 0 0; background: var(--repeat) }
.sparkline { flex: none; fill: none; stroke: var(--repeat); stroke-width: 2; stroke-linejoin: round }
