.ticking { display: grid; gap: 0.4rem }
.ticking > p { margin: 0; font-weight: 500 }

.regulars { display: grid; grid-template-columns: repeat(auto-fill, minmax(min(45%, 13rem), 1fr)); gap: 0.4rem }
.regulars label {
  display: flex;
  align-items: center;
  gap: 0.5rem;
  width: auto;
  min-height: 2.6rem;
  padding: 0.3rem 0.65rem;
  border: 1px solid var(--border);
  border-radius: var(--radius);
  background: var(--card);
  cursor: pointer;
}
.regulars label:has(:checked) { border-color: var(--found); background: var(--selected) }
.regulars input { margin: 0 }
.regulars span { flex: 1; overflow-wrap: anywhere }
.regulars :global(svg) { flex: none; color: var(--muted-foreground) }
