@import "stet/look";

/* A field guide's colors: moss for what's been found, and ochre for what hasn't. */
@palette { color: #3a6b35; gray: warm }

:root {
  --font-heading: "Iowan Old Style", "Palatino Linotype", Charter, Georgia, serif;
  --found: light-dark(#3a6b35, #8cc57f);
  --unseen: light-dark(#9a5b09, #eab45c);
  --unseen-fill: light-dark(#fbefd5, #3a3020);
}

h1 { font-size: 1.9rem }
.brand { font-family: var(--font-heading) }
.porch { max-width: 28rem; padding-top: 10vh }
.porch > .brand { justify-content: center; font-size: 1.2rem }

.found { color: var(--found) }
.unseen { color: var(--unseen) }
.species { display: inline-flex; align-items: center; gap: 0.5rem; color: inherit; font-weight: 500; text-decoration: none }
.species:hover { text-decoration: underline }
.species svg { flex: none; color: var(--found) }
.list-form { max-width: none }
.also { display: block; padding-inline-start: 1.5rem }
.presences meter { width: 9rem }
.notes { white-space: pre-wrap }
.species-list { display: flex; flex-wrap: wrap; gap: 0.5rem; padding: 0; list-style: none }
.species-list li {
  display: flex;
  flex-wrap: wrap;
  align-items: center;
  gap: 0 0.5rem;
  margin: 0;
  padding: 0.35rem 0.8rem;
  border: 1px solid var(--border);
  border-radius: 1.1rem;
  background: var(--card);
}
.species-list .discovery { border-color: transparent; background: var(--unseen-fill) }

.sign-in { width: 100%; max-width: 24rem; margin-inline: auto }
.signed-out { visibility: hidden }
.sign-in-again { width: 26rem; border: 0; background: none; box-shadow: none }
.sign-in-again[open] { display: grid; gap: 1rem }
.sign-in-again > .row { order: -1 }
.sign-in-again::backdrop { background: var(--background) }
fieldset[name=code] { display: contents }
