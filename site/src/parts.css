.pupil-link { color: inherit; font-weight: 600; text-decoration-color: var(--border) }
.care-note { max-width: none; display: flex; gap: .5rem; padding: .3rem .6rem; border-radius: 8px; background: var(--tint-1); color: var(--ink-1); font-size: .875rem; overflow-wrap: anywhere; white-space: pre-line }
.care-note :global(svg) { flex: none; margin-top: .15rem }
.deputy { display: grid; justify-items: start; gap: .375rem }
.ways-home { overflow-wrap: anywhere }
