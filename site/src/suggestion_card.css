.suggestion {
  display: flex;
  flex-wrap: wrap;
  align-items: center;
  gap: 1.5rem 3rem;
  padding: clamp(1.25rem, 3vw, 2.25rem);
  border-radius: 1rem;
  background: var(--forest);
  color: #f4f7ec;
}
.suggestion > div { flex: 3 1 20rem; min-width: 0 }
h2 { font: 600 2.4rem/1.15 var(--font-heading); overflow-wrap: anywhere }
.eyebrow, .directions { display: flex; align-items: center; gap: 0.5rem }
.eyebrow { color: #f3c877; font-size: 0.8rem; font-weight: 600; letter-spacing: 0.08em; text-transform: uppercase }
.reason { max-width: 36rem; font-size: 1.05rem }
.directions { color: #c9dcc0 }
.button { width: fit-content; border: 0; background: #f3c877; color: #1d2a16; font-weight: 600 }
.button:hover { background: #f9dca3 }
.suggestion :global(figure) { flex: 2 1 16rem }
