@import "stet/look";

/* A field guide's colors: moss for what's been found, and ochre for what hasn't. */
@palette { color: #3a6b35; gray: warm }

:root {
  --font-heading: "Iowan Old Style", "Palatino Linotype", Charter, Georgia, serif;
  --found: light-dark(#3a6b35, #8cc57f);
  --unseen: light-dark(#9a5b09, #eab45c);
  --unseen-fill: light-dark(#fbefd5, #3a3020);
  --forest: linear-gradient(120deg, #1d3a22, #2f5a31);
}

h1 { font-size: 1.9rem }
.brand { font-family: var(--font-heading) }
main section { border-top-color: color-mix(in srgb, var(--found) 35%, transparent) }
.toasts { --toasts-inset: auto 1rem 4.5rem auto }

/* On a tablet, the bar has no room for both the app's name and a leader's links. */
@media (40rem <= width < 56rem) {
  .brand span { position: absolute; width: 1px; overflow: hidden; white-space: nowrap; opacity: 0 }
  .stats { grid-template-columns: repeat(4, 1fr) }
}

.porch { display: grid; min-height: 100dvh; align-content: start }
.porch aside { display: grid; align-content: center; gap: 1.25rem; padding: 6vw; background: var(--forest); color: #f4f7ec }
.porch aside p { max-width: 28rem; margin: 0; font-size: 1.1rem }
.porch aside .title { font: 600 clamp(1.8rem, 4.5vw, 3.6rem)/1.1 var(--font-heading) }
.porch main { place-self: center; width: min(100%, 27rem); padding: 1.5rem }
@media (width >= 50rem) { .porch { grid-template-columns: 1fr 1fr; align-content: stretch } }
@media (width < 50rem) { .porch figure { display: none } }

.found { color: var(--found) }
.unseen { color: var(--unseen) }
.species { display: inline-flex; align-items: center; gap: 0.5rem; color: inherit; font-weight: 500; text-decoration: none }
.species:hover { text-decoration: underline }
.species svg { flex: none; color: var(--found) }
.unchecked-key { display: flex; align-items: center; gap: 0.5rem; font-size: 0.85rem }
.unchecked-key svg { flex: none; color: var(--found) }
.list-form { max-width: none }
.also { display: block; padding-inline-start: 1.5rem }
.presences meter { align-self: center; width: 9rem }
.people li { flex-wrap: wrap }
.people li > div { flex: 1 1 14rem }
.notes { white-space: pre-wrap }
.species-list { display: flex; flex-wrap: wrap; gap: 0.5rem; padding: 0; list-style: none }
.species-list li {
  display: flex;
  flex-wrap: wrap;
  align-items: center;
  gap: 0 0.5rem;
  margin: 0;
  padding: 0.35rem 0.8rem;
  border: 1px solid var(--border);
  border-radius: 1.1rem;
  background: var(--card);
}
.species-list .discovery { border-color: transparent; background: var(--unseen-fill) }

.sign-in { width: 100%; max-width: 24rem; margin-inline: auto }
.signed-out { visibility: hidden }
.sign-in-again { width: 26rem; border: 0; background: none; box-shadow: none }
.sign-in-again[open] { display: grid; gap: 1rem }
.sign-in-again > .row { order: -1 }
.sign-in-again::backdrop { background: var(--background) }
fieldset[name=code] { display: contents }
