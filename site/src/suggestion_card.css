.suggestion {
  display: flex;
  flex-wrap: wrap;
  align-items: center;
  gap: 1.5rem 3rem;
  padding: clamp(1.25rem, 3vw, 2.25rem);
  border-radius: 1rem;
  background: linear-gradient(120deg, #1d3a22, #2f5a31);
  color: #f4f7ec;
}
.suggestion > div { flex: 3 1 20rem; min-width: 0 }
h2 { font: 600 2.4rem/1.15 var(--font-heading); overflow-wrap: anywhere }
.eyebrow, .directions { display: flex; align-items: center; gap: 0.5rem }
.eyebrow { color: #f3c877; font-size: 0.8rem; font-weight: 600; letter-spacing: 0.08em; text-transform: uppercase }
.reason { max-width: 36rem; font-size: 1.05rem }
.directions, figcaption { color: #c9dcc0 }
.button { width: fit-content; border: 0; background: #f3c877; color: #1d2a16; font-weight: 600 }
.button:hover { background: #f9dca3 }

figure { flex: 2 1 16rem; max-width: 26rem; margin: 0 }
.leaves { display: flex; flex-wrap: wrap; gap: 0.4rem; --leaf: 1.35rem }
i { display: block; width: var(--leaf); height: var(--leaf); border-radius: 80% 10% }
.leaf-found { background: #a5d494 }
.leaf-unseen { border: 1.5px dashed #f3c877 }
figcaption { display: flex; flex-wrap: wrap; gap: 1rem; margin-top: 0.9rem; font-size: 0.85rem; --leaf: 0.8rem }
figcaption span { display: flex; align-items: center; gap: 0.35rem }
