h2 { margin-bottom: .5rem }
h2 .badge { vertical-align: middle }
.absentee { overflow-wrap: anywhere }
.groups { display: grid; grid-template-columns: repeat(auto-fill, minmax(min(100%, 16rem), 1fr)); gap: 1rem }
.group { align-content: start; padding: 1rem; --gap: .75rem }
.names { display: flex; flex-wrap: wrap; gap: .375rem }
.names a { display: inline-flex; align-items: center; gap: .3rem; padding: .3rem .7rem; border: 1px solid transparent; border-radius: 1rem; background: var(--secondary); color: inherit; font-size: .875rem; text-decoration: none }
.names .ticked { background: var(--success-soft); color: var(--success) }
.names .missing { border: 1px dashed var(--destructive); background: none; color: var(--destructive) }
