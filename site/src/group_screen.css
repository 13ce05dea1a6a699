.mine ul { display: grid; gap: .5rem; margin: 0; padding: 0 }
.mine li { display: grid; gap: .375rem; padding: .5rem .75rem; border: 1px solid var(--border); border-radius: var(--radius); background: var(--card) }
.mine .ticked { border-color: transparent; background: var(--success-soft); --primary: var(--success-mark); --ring: var(--success-mark) }
.line { display: flex; align-items: center; gap: .5rem }

/* During a roll this is the box's label, so a thumb can land anywhere along the line. */
.pupil { display: flex; flex: 1; align-items: center; gap: .875rem; min-width: 0; min-height: 3rem }
.pupil input { flex: none; width: 2rem; height: 2rem; margin: 0; border-radius: 8px }
.words { display: grid; justify-items: start; overflow-wrap: anywhere }
.words small { color: var(--muted-foreground) }
.hand-over { flex: none; flex-direction: column; gap: 0; height: 3rem; padding: 0 .375rem; color: var(--primary-text); font-size: .75rem }
.mine h1 { display: flex; align-items: center; justify-content: space-between; font-size: 1.5rem }
