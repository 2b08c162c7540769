.habitat { position: relative }
.habitat:hover { border-color: var(--found) }
.habitat a { color: inherit; text-decoration: none }
.habitat a::after { content: ""; position: absolute; inset: 0 }
.habitat hgroup { flex: 1 }
.habitat h3 { font: 600 1.2rem var(--font-heading); overflow-wrap: anywhere }
.habitat dl { display: grid; grid-template-columns: 1fr 1fr; gap: 0.25rem 0.5rem; margin: 0 }
.habitat dt { color: var(--muted-foreground); font-size: 0.8rem }
.habitat dd { margin: 0; font-size: 1.6rem; font-weight: 600; font-variant-numeric: tabular-nums }
.minor { display: flex; order: 1; align-items: baseline; gap: 0.4rem }
.habitat .minor dd { font-size: 0.95rem }
