#ring { fill: none; pointer-events: none }
.edge { stroke: #211a10b0 }
.line { stroke: #fff6dc }
