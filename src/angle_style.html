<style>
.worst { color: #5f3dc4 }
.median { color: #0b7285 }
.chosen { color: #24292f }
.budget { color: #c2255c }
.dot { fill: currentColor }
.line.median { stroke-dasharray: 5 3 }
.line.chosen { stroke-width: 1 }
.line.budget { stroke-dasharray: 9 4 }
</style>
