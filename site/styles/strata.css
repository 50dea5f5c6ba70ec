/* The stack of layers, with the progress bar running down beside it. */
.strata { grid-area: strata; position: relative; display: grid; grid-auto-rows: 1fr; gap: 2px; padding-left: 14px }

.depth { position: absolute; inset: 7% auto 7% 0; display: flex; flex-direction: column; width: 6px; border-radius: 3px; background: #46372b }
.depth > div { min-width: 6px; min-height: 6px; border-radius: 3px; background: var(--gold); box-shadow: 0 0 8px #f4c35a88; transition: flex-basis .8s }

.stratum { display: grid; grid-template: 1fr 1fr / 78px minmax(0, 1fr); gap: 0 8px; align-items: center; min-height: 0; padding: 4px 2px 4px 6px; border-radius: 10px; background: none; text-align: left; white-space: normal }
.stratum:hover:enabled { background: #ffffff0d }
.stratum[aria-current]:enabled { background: #463529 }
.stratum:disabled { color: #8d7a63; opacity: 1 }
.stratum .date { align-self: end; font: 1.15rem/1.2 var(--font-heading) }
.stratum[aria-current] .date { color: var(--gold) }
.stratum small { align-self: start; color: inherit; opacity: .75; font-size: .76rem; line-height: 1.15 }
.stratum .core { font-weight: 700 }

.slab { grid-row: span 2; width: 100% }
.slab-side { fill: #6d4f35 }
.slab-top { fill: #a8946a }
.slab .water { fill: #5eaac4 }
.slab .marked { fill: var(--rust) }
.slab .ground-streets { fill: #d0a791 }
:disabled > .slab .slab-top { fill: #43342a }
:disabled > .slab .slab-side { fill: #33271f }

/* High contrast takes away every background, and gives the chosen layer the text color for Highlight. */
@media (forced-colors: active) {
  .depth { outline: 1px solid CanvasText }
  .depth > div { background: CanvasText }
  .stratum[aria-current]:enabled { background: Highlight }
  .stratum[aria-current] :is(.date, small) { color: inherit; opacity: 1 }
}
