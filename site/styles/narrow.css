/* On a narrow screen the page is one column, and the layers run across its top. */
@media (width < 1020px) {
  .desk { grid-template: "head" "strata" "main" "cases" / minmax(0, 1fr); gap: 8px; align-content: start; height: auto; min-height: 100dvh; max-width: 760px; padding: 4px 8px 16px }
  .desk > header { grid-template: "title tools" "calendar calendar" / 1fr auto }
  .desk > header h1 { grid-area: title; font-size: .95rem }
  .toolbar { grid-area: tools }
  .calendar { grid-area: calendar; font-size: 1.6rem }

  .strata { grid-auto-flow: column; grid-auto-columns: minmax(0, 1fr); padding: 0 0 10px }
  .depth { inset: auto 7% 0; flex-direction: row; width: auto; height: 6px }
  .stratum { grid-template: auto auto / minmax(0, 1fr); justify-items: center; padding: 4px 1px }
  .stratum .date { font-size: .78rem; white-space: nowrap }
  .stratum small { display: none }
  .slab { grid-row: auto; max-width: 60px }

  .desk > main { grid-template-rows: auto }
  .map { height: auto }
  .notebook { overflow: visible }
  .counts { top: 0 }
}

/* A small map has larger street names, and its pins move out of their way. See art/lettering.stet. */
@media (width < 760px) {
  .street-name { font-size: 16px; stroke-width: 4.5 }
  .shift-up > * { translate: 0 -36px }
  .shift-down > * { translate: 0 36px }
  .shift-left > * { translate: -36px }
  .shift-right > * { translate: 36px }
}

@media (width < 600px) {
  .toolbar button { min-width: 0; padding-inline: 9px }
  .commentary { min-height: 3.6rem }
  .commentary p, .tray-note { font-size: .95rem }
  .tray { flex-wrap: wrap; gap: 6px 10px; justify-content: center; padding: 6px 10px 10px }
  .tray-tiles, .tray-note { flex-basis: 100% }
  .tray-tiles { justify-content: center }
  .scales { gap: 6px }
  .scales button { gap: 0; padding: 6px 12px }
  .hard-scales, .this-town { gap: 6px }
  .hard-scales button, .this-town > * { flex-basis: 0; height: auto; padding: 4px 6px; line-height: 1.15; text-align: center; white-space: normal }

  /* The map is drawn at half size here, so what has to be read is drawn larger. */
  .street-name { font-size: 26px; stroke-width: 6 }
  .street-name.to-come { opacity: 1 }
  .margins { font-size: 17px }
  .pin > * { transform: scale(1.35) }
  .book em { font-size: .85rem }
  .book table { min-width: 0 !important }
  .book :is(td, th) { padding-inline: 4px }
  .book .tile-name :is(.swatch, small) { display: none }
  .trays section { grid-template-columns: minmax(0, 1fr) }
}

@media (prefers-reduced-motion: reduce) {
  .desk * { animation: none !important; transition: none !important }
}
