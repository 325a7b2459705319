@import "stet/look";

/* Ink on warm paper, with a bookish face for headings. */
@palette { color: #33467f; gray: warm }

:root { --font-heading: "Iowan Old Style", Charter, "Bitstream Charter", "Palatino Linotype", Georgia, serif }

.cards {
  display: grid;
  grid-template-columns: repeat(auto-fill, minmax(min(100%, 20rem), 1fr));
  align-items: start;
  gap: 1rem;
  padding: 0;
  list-style: none;
}

.pair { display: grid; grid-template-columns: 1fr 1fr; gap: 1rem; align-items: start }
.back { display: inline-flex; align-items: center; gap: 0.4rem; text-decoration: none }
h1, h2 { overflow-wrap: anywhere }
.as-typed { max-width: 44rem; white-space: pre-line; overflow-wrap: anywhere }

h2 { font-family: var(--font-heading); font-size: 1.2rem }
.tight { gap: 0.4rem }
.loose { gap: 2rem }
.spaced { column-gap: 3rem; row-gap: 2rem }
.stats > div { padding-block-start: 0; border: 0 }

/* A condition is never cut short, since the part that's hidden may be the one that matters. */
.list small { overflow: visible; white-space: normal }
.list > li > div > a { font-weight: 500; text-decoration: none }
.list > li > div > a:hover { text-decoration: underline }

.with-aside { display: grid; gap: 2rem; align-items: start }
.with-aside > * { min-width: 0 }
.with-aside h2 { margin-block-end: 0.5rem }
@media (min-width: 60rem) { .with-aside { grid-template-columns: 1fr 21rem } }
@media (width < 60rem) { .aside-first > aside { order: -1 } }

/* A status sets --tone for text and --fill for shapes. The fills differ in lightness too, for those
   who can't tell green from amber. */
.is-adopted { --tone: light-dark(#33467f, #a9b9f0); --fill: light-dark(#33467f, #6e84d0) }
.is-standing { --tone: light-dark(#17693f, #7ed6a3); --fill: light-dark(#3a9466, #4fb07e) }
.is-blocked { --tone: light-dark(#8a5200, #f2b868); --fill: #e9b04c }
.is-vacant { --tone: light-dark(#67615a, #b3aca3); --fill: light-dark(#a8a198, #77716a) }
.toned { color: var(--tone); background: color-mix(in oklab, var(--fill) 15%, var(--card)) }
.badge.toned { flex: none; border-color: transparent }
.absence { width: fit-content }
#reliance, #standby-reliance { margin: 0 }

.key::before { content: ""; display: inline-block; width: 0.6em; height: 0.6em; margin-inline-end: 0.45em; border-radius: 50%; background: var(--fill) }
.key.is-vacant::before { background: none; box-shadow: inset 0 0 0 1.5px var(--tone) }

.tally { display: flex; gap: min(2px, 0.2%); height: 0.5rem; overflow: hidden; border-radius: 1rem }
.tally > span { flex: 1; background: var(--fill) }
.tally > .is-vacant, .tally:empty { background: var(--border) }

.load { display: block; width: 100%; height: 0.6rem }
.load rect { fill: var(--fill) }

.two-lines { display: grid; padding-block: 0.2rem }
.two-lines small { color: var(--muted-foreground) }

#survivors input { align-self: start; margin-block-start: 0.15rem }

.verdict { gap: 1rem }
.verdict h2 { font-size: 1.5rem }
.eyebrow { margin-block: 1rem 0; font: 600 0.75rem var(--font-sans); letter-spacing: 0.06em; text-transform: uppercase; color: var(--muted-foreground) }
.reason, .reason a { color: var(--tone) }
.reason a { text-decoration: underline }

.note { max-width: none; padding: 0.7rem 0.9rem; border-radius: var(--radius) }
.note a { color: inherit; text-decoration: underline }
.pledge { max-width: none; margin: 0; font: italic 1.4rem/1.35 var(--font-heading); overflow-wrap: anywhere }
.hint { flex: 1 1 16rem; margin-inline-end: auto; align-self: center; color: var(--muted-foreground) }
.option { display: flex; flex: 1; justify-content: space-between; align-items: center; gap: 1rem }

.invitation { color: var(--primary-text); font-weight: 500 }

.sign-in { width: 100%; max-width: 24rem; margin-inline: auto }
.signed-out { visibility: hidden }
.sign-in-again { width: 26rem; border: 0; background: none; box-shadow: none }
.sign-in-again[open] { display: grid; gap: 1rem }
.sign-in-again > .row { order: -1 }
.sign-in-again::backdrop { background: var(--background) }
