.stencils { position: absolute; width: 0; height: 0 }

.plant-ferns { --dark: #2b5a35; --light: #8ab861 }
.plant-grass { --dark: #5d6a2c; --light: #c3c168 }
.plant-heather { --dark: #6b5a38; --light: #a6608f }
.plant-stones { --dark: #6d6a62; --light: #b3ad9c }

.glints { fill: var(--glint) }
.carpet { fill: var(--middle); fill-opacity: .13 }
.shadow { fill: var(--shade); fill-opacity: .25 }
.trunk { fill: var(--bark) }
.scars { stroke: #3a3129; stroke-width: 2 }
