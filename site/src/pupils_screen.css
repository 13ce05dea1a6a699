small { display: block }
.row-link { font-weight: 600 }
textarea { min-height: 9rem; max-height: 40vh }
.pupil-table :global(td) { min-width: 0; padding-block: .5rem }
