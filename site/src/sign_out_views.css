.action { flex: none }
.signing-out, .departure p { overflow-wrap: anywhere }
.signing-out h2 { outline: none }
.departure a { color: inherit; text-decoration-color: var(--border) }
.collectors { display: grid; gap: .5rem }
.collectors button { height: auto; min-height: 3.25rem; padding-block: .5rem; white-space: normal; font-size: 1.0625rem }
