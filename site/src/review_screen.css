.queue li { flex-wrap: wrap }
.queue li > div { flex: 1 1 12rem }
.lookalike { border-color: var(--unseen); background: var(--unseen-fill); color: var(--unseen) }
.groups { display: flex; gap: 0.25rem }
