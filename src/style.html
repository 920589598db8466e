<style>
text { font: 13px sans-serif; fill: #24292f }
.title { font-size: 22px; font-weight: bold }
.heading { font-weight: bold }
.note, .tick { fill: #57606a }
.tick { font-size: 11px }
.middle { text-anchor: middle }
.end { text-anchor: end }
.halo { stroke: white; stroke-width: 5; stroke-linejoin: round; paint-order: stroke }
.p { color: #d9480f }
.n { color: #1864ab }
.skew { color: #5f3dc4 }
.frame { fill: none; stroke: #afb8c1 }
.grid { stroke: #afb8c1; stroke-opacity: 0.3 }
.zero { stroke: #57606a }
.line { fill: none; stroke: currentColor; stroke-width: 1.8; stroke-linejoin: round }
.line.n { stroke-opacity: 0.8 }
.band { fill: currentColor; stroke: currentColor; stroke-linejoin: round; opacity: 0.18 }
.resin { fill: #fdf3d8 }
.bundle { fill: none; stroke: #2b8a7e; stroke-opacity: 0.3 }
.fine-cloth { fill: #2b8a7e; fill-opacity: 0.3 }
.trace { stroke: currentColor; stroke-opacity: 0.85 }
.ring { fill: none; stroke: #57606a }
</style>
