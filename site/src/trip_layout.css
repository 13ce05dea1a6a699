.brand { min-width: 0 }
.brand span { overflow: hidden; text-overflow: ellipsis; white-space: nowrap }
nav a { position: relative }
.to-do { position: absolute; top: -.2rem; inset-inline-end: 0; min-width: 1.25rem; padding: 0 .3rem; border-radius: 1rem; background: var(--destructive-fill); color: var(--destructive-foreground); font-size: .75rem; line-height: 1.25rem; text-align: center }
