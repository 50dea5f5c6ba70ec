/* The buttons over the map's squares. */
.map { width: 100%; height: 100%; overflow: visible; user-select: none; -webkit-user-select: none; -webkit-tap-highlight-color: transparent }
.layer { pointer-events: none }
.margins { font: 11px var(--font-heading); fill: #b09c7c; text-anchor: middle; dominant-baseline: central }

.square { cursor: pointer; outline: none }
.square > path { fill: var(--soil); fill-opacity: 0; stroke-linejoin: round; transition: fill-opacity .2s }
.square.laid > path { stroke: var(--ink); stroke-width: 1.5; stroke-opacity: .7 }
.square:hover > path { fill: #fff; fill-opacity: .22 }
.square.selected > path { stroke: var(--ink); stroke-width: 3; stroke-opacity: 1 }
.square:focus-visible > path { stroke: #1c5fd0; stroke-width: 5; stroke-opacity: 1 }

/* While a tile is held, the squares that won't take it are in shadow. */
.holding .square:not(.fits, .laid) { cursor: not-allowed }
.holding .square:not(.fits, .laid) > path { fill: var(--soil); fill-opacity: .3 }
.preview { opacity: 0; pointer-events: none; filter: drop-shadow(0 3px 4px #0008) }
.square:hover .preview, .square:focus-visible .preview { opacity: 1 }

/* A square's tooltip lies over its neighbor, which still has to take a click. */
.tip { pointer-events: none }
