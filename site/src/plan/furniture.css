/* A drawing keeps its own colors in dark mode, as a picture would. */
.shadow { fill: #3a2a1a30 }
.frame { fill: #9a6b45 }
.sheet { fill: #f3ede2 }
.quilt { fill: #d9e4e2 }
.pillow { fill: #fff; stroke: #ddd3c2 }
.sofa { fill: #7d9277; stroke: #62765d; stroke-width: 1.5 }
.rail { fill: none; stroke: #6b472b; stroke-width: 2.5; stroke-linecap: round }
.bars { fill: none; stroke: #fff8ea; stroke-width: 3; stroke-dasharray: 2 4 }
.zip { stroke: #7f918f; stroke-width: 2.5; stroke-dasharray: 1.5 2 }
.wheels { fill: #3b4145 }
.folding .frame { fill: #8b98a0 }

/* A baby sleeps safely only in a bare crib. */
.bare :is(.pillow, .quilt) { display: none }

.body { fill: var(--need) }
.fold { stroke: #ffffff66; stroke-width: 2 }
.face { fill: var(--skin) }
.hair { fill: var(--hair) }
.eyes { fill: none; stroke: #33200f; stroke-width: 1.1; stroke-linecap: round }
text { fill: #fff; font-size: 12px; font-weight: 700; text-anchor: middle }

.look-0 { --skin: #e9b98f; --hair: #4a2f1d }
.look-1 { --skin: #b97f55; --hair: #221712 }
.look-2 { --skin: #f4cfae; --hair: #b4652a }
.look-3 { --skin: #d39b6c; --hair: #33211a }
.look-4 { --skin: #a06a44; --hair: #1b1310 }

@media (prefers-reduced-motion: no-preference) {
  .sleeper { animation: tuck-in 0.3s ease-out }
}

@keyframes tuck-in {
  from { opacity: 0; translate: 0 8px }
}
