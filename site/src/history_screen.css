.timeline { margin: 0; padding: 0 }
.timeline li { display: flex; align-items: baseline; margin: 0 }
.timeline .day { padding-block: .375rem; color: var(--muted-foreground); font-size: .875rem; font-weight: 600 }
.timeline small { flex: none; width: 4.75rem; color: var(--muted-foreground); font-variant-numeric: tabular-nums }
.timeline div { padding: .375rem .875rem; border-inline-start: 2px solid var(--border); overflow-wrap: anywhere }
.new-names { color: var(--muted-foreground); font-size: .875rem }
