@import "stet/look";

/* A field guide's colors: moss for what's been found, and ochre for what hasn't. */
@palette { color: #3a6b35; gray: warm }

:root {
  --font-heading: "Iowan Old Style", "Palatino Linotype", Charter, Georgia, serif;
  --found: light-dark(#3a6b35, #8cc57f);
  --unseen: light-dark(#9a5b09, #eab45c);
}

h1 { font-size: 1.9rem }
.brand { font-family: var(--font-heading) }
.brand svg { color: var(--found) }
.porch { max-width: 28rem; padding-top: 10vh }
.porch > .brand { justify-content: center; font-size: 1.2rem }

.sign-in { width: 100%; max-width: 24rem; margin-inline: auto }
.signed-out { visibility: hidden }
.sign-in-again { width: 26rem; border: 0; background: none; box-shadow: none }
.sign-in-again[open] { display: grid; gap: 1rem }
.sign-in-again > .row { order: -1 }
.sign-in-again::backdrop { background: var(--background) }
fieldset[name=code] { display: contents }
