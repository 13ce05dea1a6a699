.trip { display: flex; align-items: center; gap: .5rem 1rem; padding: 1rem; color: inherit; text-decoration: none }
.trip:hover { border-color: var(--ring) }
.date { display: grid; flex: none; width: 3.25rem; overflow: hidden; border-radius: 10px; background: var(--secondary); font-size: 1.4rem; font-weight: 700; text-align: center }
.date small { background: var(--coach-yellow); color: var(--on-yellow); font-size: .75rem; font-weight: 700; text-transform: uppercase }
.about { display: grid; justify-items: start; min-width: 0; overflow-wrap: anywhere }
.about small { color: var(--muted-foreground) }
.about .badge { margin-top: .375rem }
