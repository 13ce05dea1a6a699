.progress { color: var(--foreground); font-size: 1.25rem; font-weight: 600 }
.about { display: grid; justify-items: start; gap: .25rem; overflow-wrap: anywhere }
.about :global(.ways-home) { font-size: .875rem }
