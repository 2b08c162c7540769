.habitats { display: grid; grid-template-columns: repeat(auto-fit, minmax(min(100%, 16.5rem), 1fr)); gap: 1rem }

.habitat { position: relative }
.habitat:hover { border-color: var(--found) }
.habitat a { color: inherit; text-decoration: none }
.habitat a::after { content: ""; position: absolute; inset: 0 }
.habitat hgroup { flex: 1 }
.habitat h3 { font: 600 1.2rem var(--font-heading); overflow-wrap: anywhere }
.habitat dl { display: flex; justify-content: space-between; gap: 0.5rem; margin: 0 }
.habitat dt { color: var(--muted-foreground); font-size: 0.8rem }
.habitat dd { margin: 0; font-size: 1.35rem; font-weight: 600; font-variant-numeric: tabular-nums }

.latest { display: grid; grid-template-columns: repeat(auto-fill, minmax(min(100%, 19rem), 1fr)); gap: 1rem; padding: 0; list-style: none }
.latest li { display: grid; justify-items: start }
.latest small { padding-inline-start: 1.5rem }
