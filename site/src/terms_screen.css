.cards { grid-template-columns: repeat(auto-fill, minmax(min(100%, 28rem), 1fr)) }

.term-card { position: relative }
.term-card:hover { border-color: var(--primary) }
.term-card h2 { font-size: 1.4rem }
.term-card a { color: inherit; text-decoration: none }
.term-card a::after { content: ""; position: absolute; inset: 0 }

.legend { display: flex; flex-wrap: wrap; gap: 0.2rem 1rem; padding: 0; list-style: none; color: var(--muted-foreground) }
.legend li { margin: 0 }

.steps {
  display: grid;
  grid-template-columns: repeat(auto-fit, minmax(min(100%, 15rem), 1fr));
  gap: 1.25rem 2.5rem;
  padding: 0;
  list-style: none;
}

.steps li { counter-increment: step; margin: 0 }
.steps li::before { content: counter(step); font: italic 2rem var(--font-heading); color: var(--primary-text) }
.steps p { margin-block-start: 0.25rem; color: var(--muted-foreground) }
