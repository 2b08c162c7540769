.queue li { flex-wrap: wrap }
.queue li > div { flex: 1 1 12rem }
.lookalike { border-color: var(--unseen); background: var(--unseen-fill); color: var(--unseen) }
.groups { display: flex; gap: 0.25rem }
.key { gap: 0.25rem 1rem; font-size: 0.85rem }
.key span { display: flex; align-items: center; gap: 0.3rem }
