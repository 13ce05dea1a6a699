header { display: flex; align-items: start; justify-content: space-between; gap: 1rem; overflow-wrap: anywhere }
.whereabouts { padding: 1rem; --gap: .75rem }
.whereabouts p, .adult { display: flex; align-items: center; gap: .625rem }
.adult h2 { flex: 1; font-size: 1.25rem }
