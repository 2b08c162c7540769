.picker { display: grid; gap: 0.4rem }
.picker > small { margin: 0 }
.picker :global(.multi-select input) { min-width: 13rem }
.picker :global(.multi-select) { min-height: 4.5rem; align-content: start }
