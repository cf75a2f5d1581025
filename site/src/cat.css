svg { display: block; width: 100%; fill: none; stroke-linecap: round; stroke-linejoin: round }
.cushion { fill: #7a3430 }
.fur { fill: #8d8a90 }
.face { fill: #aaa7ad }
.stripes { stroke: #69666e; stroke-width: 3 }
.tail { stroke: #aaa7ad; stroke-width: 8 }
.lines { stroke: var(--ink); stroke-width: 1.6 }
.open-eyes { stroke: var(--lamp); stroke-width: 7 }
.nose { fill: #b65f62 }
