.brand { min-width: 0 }
.brand :global(svg) { background: var(--coach-yellow); color: var(--on-yellow) }
.brand span { overflow: hidden; text-overflow: ellipsis; white-space: nowrap }
nav a { position: relative }
.to-do { min-width: 1.25rem; padding: 0 .3rem; border-radius: 1rem; background: var(--destructive-fill); color: var(--destructive-foreground); font-size: .75rem; line-height: 1.25rem; text-align: center }

/* On a phone the count sits on the corner of the icon. */
@media (width < 48rem) {
  .to-do { position: absolute; top: 0; inset-inline-start: calc(50% + .4rem) }
}
