.choices { display: grid; gap: .375rem }
.choices label { display: flex; align-items: center; gap: .75rem; width: 100%; min-height: 2.75rem; padding: 0 .75rem; border: 1px solid var(--border); border-radius: var(--radius) }
.choices label:has(:checked) { border-color: var(--ring); background: var(--selected) }
.choices input { margin: 0 }
.choices span { flex: 1; overflow-wrap: anywhere }

.incoming { display: grid; gap: .75rem; padding: 1rem; border: 2px solid var(--warning-mark); border-radius: var(--radius); background: var(--warning-soft) }
.who { display: flex; gap: .875rem }
.answers .primary { flex: 1 }

.outgoing { display: flex; align-items: center; justify-content: space-between; gap: .5rem; padding: .5rem .6rem; border-radius: 8px; background: var(--warning-soft); font-size: .875rem }
.outgoing button { flex: none }
.outgoing button, .answers button:not(.primary) { border: 1px solid var(--border); background: var(--card) }
