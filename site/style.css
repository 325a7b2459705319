@import "stet/look";

/* Ink on warm paper, with a bookish face for headings. */
@palette { color: #33467f; gray: warm }

:root { --font-heading: "Iowan Old Style", Charter, "Bitstream Charter", "Palatino Linotype", Georgia, serif }

.cards {
  display: grid;
  grid-template-columns: repeat(auto-fill, minmax(min(100%, 20rem), 1fr));
  gap: 1rem;
  padding: 0;
  list-style: none;
}

.term-card { position: relative }
.term-card:hover { border-color: var(--primary) }
.term-card a { color: inherit; text-decoration: none }
.term-card a::after { content: ""; position: absolute; inset: 0 }

.pair { display: grid; grid-template-columns: 1fr 1fr; gap: 1rem; align-items: start }
.back { display: inline-flex; align-items: center; gap: 0.4rem; text-decoration: none }
.as-typed { max-width: 44rem; white-space: pre-line; overflow-wrap: anywhere }

.sign-in { width: 100%; max-width: 24rem; margin-inline: auto }
.signed-out { visibility: hidden }
.sign-in-again { width: 26rem; border: 0; background: none; box-shadow: none }
.sign-in-again[open] { display: grid; gap: 1rem }
.sign-in-again > .row { order: -1 }
.sign-in-again::backdrop { background: var(--background) }
fieldset[name=code] { display: contents }
