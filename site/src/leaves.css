figure { max-width: 26rem; margin: 0 }
.leaves { display: flex; flex-wrap: wrap; gap: 0.4rem; --leaf: 1.35rem }
i { display: block; width: var(--leaf); height: var(--leaf); border-radius: 80% 10% }
.leaf-found { background: #a5d494 }
.leaf-unseen { border: 1.5px dashed #f3c877 }
figcaption { display: flex; flex-wrap: wrap; gap: 1rem; margin-top: 0.9rem; color: #c9dcc0; font-size: 0.85rem; --leaf: 0.8rem }
figcaption span { display: flex; align-items: center; gap: 0.35rem }
