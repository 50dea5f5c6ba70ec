/* One era of the map. Each era has its own paper and its own kind of road. */
.layer { --paper: #f3e6c4; --road: #f6ead0; --main-road: #f1deb0; --kerb: #8a7353; --road-width: 12px }
.layer-today { --paper: #fbf8f0; --road: #fff; --main-road: #ffdf8a; --kerb: #8d8579; --road-width: 14px }
.layer-victorian { --road: #fdf6e4; --main-road: #f3cf9b; --road-width: 13px }
.layer-medieval { --road: #ead5a6; --main-road: #e2c68e; --road-width: 10px }
.layer-saxon, .layer-roman { --road: #e2cb9c; --main-road: #d9bf8d; --kerb: #a58d63; --road-width: 8px }

.paper { fill: var(--paper); stroke: var(--paper); stroke-width: 16; stroke-linejoin: round; transition: fill .6s, stroke .6s }
.plot { stroke: #7a6845; stroke-opacity: .3; stroke-width: .8; transition: fill .6s }
.shade-1 { fill-opacity: .8 }
.shade-2 { fill-opacity: .62 }
.boundary { fill: none; stroke: #a23a7a; stroke-width: 2.2; stroke-dasharray: 9 4 2 4; stroke-linecap: round }
.layer:not(.layer-today, .layer-victorian) .boundary { stroke-opacity: .55 }

.kerb, .street, .street-to-come { fill: none; stroke-linejoin: round; stroke-linecap: round }
.kerb { stroke: var(--kerb); stroke-width: calc(var(--road-width) + 2px) }
.street { stroke: var(--road); stroke-width: var(--road-width) }
.kerb.main { stroke-width: calc(var(--road-width) + 6px) }
.street.main { stroke: var(--main-road); stroke-width: calc(var(--road-width) + 4px) }
.street-to-come { stroke: var(--ink); stroke-opacity: .35; stroke-width: 2; stroke-dasharray: 0 6 }

.street-name {
  font: 700 12px var(--font-heading);
  fill: var(--ink);
  stroke: var(--road);
  stroke-width: 3.5;
  stroke-linejoin: round;
  paint-order: stroke;
  text-anchor: middle;
  dominant-baseline: central;
}
.street-name.to-come { font-style: italic; font-weight: 400; stroke: var(--paper); opacity: .85 }

.tile { animation: settle .45s ease-out backwards }
@keyframes settle { from { opacity: 0; translate: 0 -10px } }
