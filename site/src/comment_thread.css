.comment { padding: 0.65rem 1rem; border-radius: var(--radius); background: var(--coach-tint) }
.comment p { margin: 0.15rem 0 0; white-space: pre-line }
form { display: grid; grid-template-columns: minmax(0, 1fr) auto; align-items: start; max-width: none; gap: 0.5rem }
textarea { width: 100%; max-width: none; min-height: 0 }
