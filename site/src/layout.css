.logo { display: inline-grid; place-items: center; flex: none; width: 2em; height: 2em; border-radius: .55em; background: var(--coach-yellow) }
.logo :global(svg) { width: 1.25em; height: 1.25em; color: var(--on-yellow) }
.account { color: inherit; text-decoration: none }
.account .wide-only { max-width: 16rem; overflow: hidden; text-overflow: ellipsis; white-space: nowrap }
