.barred { display: grid; gap: 0.4rem; margin: 0; padding: 0; list-style: none }
.barred li {
  display: flex;
  align-items: baseline;
  justify-content: space-between;
  gap: 0.75rem;
  padding: 0.5rem 0.75rem;
  border-inline-start: 3px solid var(--barred);
  border-radius: 4px;
  background: var(--barred-tint);
}
.barred small { flex: none; color: inherit; opacity: 0.8 }
.barred .used { color: white; background: #b3261e }
