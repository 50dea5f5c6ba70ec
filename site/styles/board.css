/* The buttons over the map's squares. */
.map { width: 100%; height: 100%; overflow: visible; user-select: none; -webkit-user-select: none; -webkit-tap-highlight-color: transparent }
.layer { pointer-events: none }
.margins { font: 11px var(--font-heading); fill: #b09c7c; text-anchor: middle; dominant-baseline: central }

.square { cursor: pointer; outline: none }
.face { fill: var(--soil); fill-opacity: 0; transition: fill-opacity .2s }
.square:hover .face { fill: #fff; fill-opacity: .22 }
.frame { fill: none; stroke-linejoin: round }
.laid .frame { stroke: var(--ink); stroke-width: 1; stroke-opacity: .35 }
.selected .frame { stroke: var(--ink); stroke-width: 2.5; stroke-opacity: .9 }
.square:focus-visible .frame { stroke: #1c5fd0; stroke-width: 5; stroke-opacity: 1 }

/* While a tile is held, the squares that won't take it are in shadow. */
.holding .square:not(.fits, .laid) { cursor: not-allowed }
.holding .square:not(.fits, .laid) .face { fill: var(--soil); fill-opacity: .3 }
.preview { opacity: 0; pointer-events: none; filter: drop-shadow(0 3px 4px #0008) }
.square:hover .preview, .square:focus-visible .preview { opacity: 1 }

/* A square's tooltip lies over its neighbor, which still has to take a click. */
.tip { pointer-events: none }

/* A hint scrolls to these, and the browser rounds how far, which could leave a sliver cut off. */
.square, #line { scroll-margin-block: .5px }
