.plan { display: block; width: 100%; height: var(--plan-height, auto) }

.floor { fill: #ecd9b8 }
.seam { stroke: #dfc8a1 }
.wall { fill: none; stroke: light-dark(#33474a, #7f9698); stroke-width: 6 }
.window { fill: #cfe8f0; stroke: #33474a }
.swing { fill: none; stroke: #8a6c48; stroke-dasharray: 3 3 }
.door { stroke: #6b472b; stroke-width: 3.5; stroke-linecap: round }
.rug { fill: #a8543f }
.stitch { fill: none; stroke: #ecc9a0; stroke-dasharray: 4 2 }
.leaf { fill: #5d8a55; stroke: #466d40; stroke-width: 0.6 }
.nightstand { fill: #b5875c }
.lamp { fill: #e9e0cc }
.lamp.lit { fill: #fff0a8; stroke: #ffe27a88; stroke-width: 6; paint-order: stroke }

text { font-size: 11px; text-anchor: middle }
.caption { fill: #5b4327 }
.room-name { fill: #fff; font-weight: 600 }
