.stock { display: flex; flex: 1; flex-wrap: wrap; align-items: center; gap: 0.3rem; min-height: 2rem }
.stock b { margin-inline-start: 0.4rem }
.crib-rooms { overflow-wrap: anywhere }
.segmented { flex: none }

.crib { display: grid; place-items: center; width: 2rem; height: 2rem; border-radius: 0.5rem; background: var(--accent) }
.promised { background: #bf4a78; color: #fff }
.missing { border: 2px dashed; background: none; color: var(--destructive) }
