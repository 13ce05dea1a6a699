main { display: flex; flex-wrap: wrap; place-content: center; align-items: center; gap: 1.5rem 5rem; min-height: 100dvh; padding: 1.25rem; border-top: 8px solid var(--coach-yellow); background: var(--sidebar) }
main :global(.sign-in) { margin: 0 }
.pitch { display: grid; gap: 1rem; max-width: 27rem }
h1 { display: flex; align-items: center; gap: .75rem; font-size: clamp(1.5rem, 4vw, 2rem) }
p { font-size: 1.2rem }
ul { display: grid; gap: 1rem; margin: .5rem 0 0; padding: 0; color: var(--muted-foreground) }
li { display: flex; gap: .75rem }
li :global(svg) { flex: none; margin-top: .2rem; color: var(--primary-text) }
