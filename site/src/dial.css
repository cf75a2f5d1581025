.silent { fill: currentColor; opacity: 0.5 }
.single { fill: var(--single, var(--water)) }
.crowded { fill: var(--crowded, var(--rust)) }
