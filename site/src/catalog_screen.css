.download { display: grid; justify-items: start; gap: 0.4rem; max-width: 21rem }
.download p { margin: 0; font-size: 0.85rem }
