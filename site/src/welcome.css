.welcome { display: grid; grid-template-columns: 6fr 5fr; min-height: 100dvh; padding: 0 }
.door { display: grid; place-items: center; padding: 2rem 1rem }

.pitch {
  display: grid;
  align-content: center;
  gap: 1.75rem;
  padding: clamp(1.5rem, 6vw, 6rem);
  color: var(--cream);
  font-size: 1.05rem;
  background: var(--mown-grass);
}
.pitch p { max-width: 36rem; margin: 0 }
.call { font: clamp(1.5rem, 3.4vw, 2.75rem) / 1.25 var(--font-heading) }
del { color: #ffb4a8; text-decoration-thickness: 0.08em }

@media (max-width: 50rem) {
  .welcome { grid-template-columns: 1fr; align-content: start }
  .pitch { gap: 1rem; font-size: 1rem }
}
