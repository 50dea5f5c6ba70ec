/* The paints and grounds that tiles are drawn with. */
:root { --ink: #3d2f25; --water: #8cc3d4 }

.definitions { position: absolute; width: 0; height: 0 }
.swatch { display: block; border-radius: 6px }
.art { stroke: var(--ink); stroke-width: 1.1; stroke-linejoin: round; stroke-linecap: round }

.paint-plaster { fill: #fbf4e2 }
.paint-stone { fill: #d5cdbb }
.paint-brick { fill: #cf8a6b }
.paint-clay { fill: #c85f40 }
.paint-slate { fill: #7d8896 }
.paint-thatch { fill: #d9b45f }
.paint-oak { fill: #9a7048 }
.paint-leaf { fill: #82a95a }
.paint-pine { fill: #5a8752 }
.paint-turf { fill: #a6c173 }
.paint-gorse { fill: #b594b0; stroke: #7b5f78 }
.paint-water { fill: var(--water); stroke: #4a8196 }
.paint-ripple { fill: #b5dbe4; stroke: none }
.paint-sand { fill: #efdcaa }
.paint-tarmac { fill: #a5a39f }
.paint-glass { fill: #c4dde3 }
.paint-red { fill: #cc4436 }
.paint-blue { fill: #4577a8 }
.paint-ink { fill: var(--ink); stroke-width: .6 }
.paint-line { fill: none }
.paint-faint { fill: none; stroke-opacity: .36 }
.paint-chalk { fill: none; stroke: #fffaf0; stroke-width: 2.5 }

.ground-woods { fill: #a9c285 }
.ground-grass { fill: #cddca0 }
.ground-moor { fill: #d8cdb4 }
.ground-crops { fill: #ecdc9c }
.ground-lawn { fill: #d3e2b0 }
.ground-earth { fill: #e6d0a5 }
.ground-streets { fill: #e8dbcb }
.ground-marsh { fill: #bdd6ae }

.river-bank, .river-water, .wall-edge, .wall-top { fill: none; stroke-linecap: round; stroke-linejoin: round }
.river-bank { stroke: #4a8196; stroke-width: 36 }
.river-water { stroke: var(--water); stroke-width: 33 }
.wall-edge { stroke: var(--ink); stroke-width: 12 }
.wall-top { stroke: #d5cdbb; stroke-width: 9.5 }
