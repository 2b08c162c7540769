.picker { display: grid; gap: 0.4rem }
.picker > p { margin: 0; font-weight: 500 }
.picker > small { margin: 0 }
.picker :global(.multi-select input) { min-width: 13rem }
.picker :global(.multi-select) { min-height: 4.5rem; align-content: start }

.regulars { display: grid; grid-template-columns: repeat(auto-fill, minmax(min(45%, 13rem), 1fr)); gap: 0.4rem }
.regulars label {
  display: flex;
  align-items: center;
  gap: 0.5rem;
  width: auto;
  min-height: 2.6rem;
  padding: 0.3rem 0.65rem;
  border: 1px solid var(--border);
  border-radius: var(--radius);
  background: var(--card);
  cursor: pointer;
}
.regulars label:has(:checked) { border-color: var(--found); background: var(--selected) }
.regulars input { margin: 0 }
.regulars span { flex: 1; overflow-wrap: anywhere }
.regulars :global(svg) { flex: none; color: var(--muted-foreground) }
