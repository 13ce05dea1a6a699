.roll { display: flex; flex-wrap: wrap; align-items: center; gap: .75rem 2rem; padding: 1rem 1.125rem; border-radius: var(--radius); background: var(--secondary) }
.roll.open { background: var(--selected); box-shadow: inset 0 0 0 2px var(--ring) }
.roll.complete { background: var(--success-soft) }
.roll.incomplete { background: var(--destructive-soft) }
.standing { display: grid; flex: 1 1 16rem; gap: .375rem }
.about { display: flex; flex-wrap: wrap; align-items: center; gap: .25rem .5rem; font-size: .875rem }
.about :global(.badge) { background: var(--background) }
.total { font-size: 1.75rem; font-weight: 700; letter-spacing: -.02em; line-height: 1.2 }
.tally { display: flex; flex-wrap: wrap; gap: 4px }
.tally i { width: 14px; height: 14px; border: 2px solid var(--destructive); border-radius: 50%; background: var(--background) }
.tally .counted { border: 0; background: var(--success-mark) }
.roll > .row > button:not(.primary) { border: 1px solid var(--border); background: var(--card) }
