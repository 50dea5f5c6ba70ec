/* The commentary and the tray, beneath the map. Both keep their height, so that the map stays still. */
.commentary { display: flex; gap: 12px; align-items: center; justify-content: center; min-height: 2.75rem; text-align: center }
.commentary p { margin: 0; font: 1.02rem/1.3 var(--font-heading) }
.commentary button { flex: none }
.commentary .muted { color: #c4b193 }
.remark-found { color: #b7e29b }
.remark-hint { color: var(--gold) }
.remark-refused { color: #ffab8f }

.tray { display: flex; gap: 14px; align-items: center; box-sizing: border-box; min-height: 104px; padding: 4px 14px; border-radius: 12px; background: #352920; box-shadow: inset 0 2px 8px #0007 }
.tray-note { flex: 1; margin: 0; font: 1.08rem/1.35 var(--font-heading) }
.tray-note strong { color: var(--gold) }
.tray-tiles { display: flex; flex: 1; flex-wrap: wrap; gap: 10px 4px; min-width: 0; padding: 10px 0 2px }
.dig { flex: none }

.tray-tile { position: relative; display: grid; flex: 1 1 58px; gap: 3px; align-content: start; justify-items: center; min-width: min-content; max-width: 78px; padding: 0; background: none; cursor: grab; user-select: none }
.tray-tile .swatch { width: 52px; height: 52px; box-shadow: 0 3px 0 #17110d; transition: translate .15s }
.tray-tile .label { font-size: .74rem; line-height: 1.05; text-align: center; white-space: normal }
.tray-tile .count { position: absolute; top: -7px; right: calc(50% - 31px); min-width: 19px; border-radius: 10px; background: var(--cream); color: var(--soil); font-size: .74rem; font-weight: 700; line-height: 19px; text-align: center }
.tray-tile:hover:enabled .swatch { translate: 0 -2px }
.tray-tile[aria-pressed=true] .swatch { translate: 0 -4px; outline: 3px solid var(--gold) }
.tray-tile:disabled { opacity: .35; cursor: default }

/* A tray can have eleven kinds. Beside the notebook, a second row would take its room from the map. */
@media (width >= 1020px) {
  .tray:has(.tray-tile:nth-child(7)) { gap: 8px; padding-inline: 10px }
  .tray:has(.tray-tile:nth-child(7)) .dig { flex-direction: column; gap: 2px; width: 96px; height: auto; padding: 8px 12px; line-height: 1.15; white-space: normal }
  .tray-tiles:has(> :nth-child(7)) .tray-tile { flex-basis: 52px }
  .tray-tiles:has(> :nth-child(9)) .tray-tile { flex-basis: 42px }
  .tray-tiles:has(> :nth-child(9)) .swatch { width: 42px; height: 42px }
  .tray-tiles:has(> :nth-child(9)) .label { font-size: .7rem }
  .tray-tiles:has(> :nth-child(9)) .count { right: calc(50% - 24px) }
}

/* High contrast gives the held tile the text color for Highlight. */
@media (forced-colors: active) {
  .tray-tile[aria-pressed=true] { background: Highlight }
  .tray-tile[aria-pressed=true] .count { background: Canvas; color: CanvasText }
}
