.columns > section:has(.formula) { min-width: 17rem }
.formula {
  display: flex;
  flex-wrap: wrap;
  align-items: center;
  justify-content: center;
  gap: 0.6rem;
  padding: 1rem;
  border-radius: var(--radius);
  background: var(--unseen-fill);
  font: 1.15rem var(--font-heading);
}
.formula strong { font-size: 1.5rem }
.fraction { display: inline-grid; gap: 0.15rem; text-align: center }
.fraction > :last-child { padding: 0.15rem 0.25rem 0; border-top: 1px solid }

.once li { border-color: transparent; background: var(--unseen-fill) }
.elsewhere li { border: 1px dashed var(--input); background: none }
