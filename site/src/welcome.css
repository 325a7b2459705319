.welcome {
  display: grid;
  gap: 3rem;
  align-items: center;
  align-content: center;
  max-width: 64rem;
  min-height: 100dvh;
  margin-inline: auto;
  padding: 2rem 1.25rem;
}

.emblem { width: 3rem; height: 3rem; color: var(--primary-text) }
h1 { font-size: clamp(2rem, 6vw, 3.25rem); line-height: 1.1 }
.lead { font-size: 1.15rem; color: var(--muted-foreground) }
.example { display: none; margin-block-start: 1.25rem }
.example .pledge { padding-inline-start: 1rem; border-inline-start: 3px solid var(--border); font-size: 1.2rem }

@media (min-width: 52rem) {
  .welcome { grid-template-columns: 1fr 22rem; gap: 5rem }
  .example { display: flex }
}
