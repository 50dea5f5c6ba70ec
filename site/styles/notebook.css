/* The notebook beside the map, and the pins that its numbers refer to. */
.notebook { grid-area: cases; overflow-y: auto; padding: 14px 10px; border-radius: 12px; background: var(--cream); color: var(--ink); scrollbar-width: thin }
.notebook > header { display: flex; align-items: baseline; justify-content: space-between; padding-inline: 8px }
.notebook h2 { margin: 0; font-size: 1.45rem }
.notebook h3 { margin: 14px 8px 4px; padding-bottom: 3px; border-bottom: 1px solid #d8c7a2; color: #75603f; font: 700 .72rem var(--font-sans); letter-spacing: .07em; text-transform: uppercase }
.notebook ul { margin: 0; padding: 0; list-style: none }
.tally { margin: 0; color: #75603f; font-size: .85rem }
.counts { position: sticky; top: -14px; z-index: 1; margin: 0; padding: 2px 8px; background: var(--cream); color: #75603f; font-size: .85rem; text-align: right }
.counts strong { color: #a93c16 }
.cases-waiting h3 { color: #a93c16 }
.cases-explained h3 { color: var(--moss) }

.case { padding: 6px 8px; border-radius: 8px; animation: settle .3s ease-out }
.case:hover { background: #efe1c2 }
.case.chosen { background: #fffaee; box-shadow: 0 0 0 1px #d8c7a2 }
.case > button { display: flex; gap: 9px; align-items: start; justify-content: start; width: 100%; padding: 0; background: none; text-align: left; white-space: normal }
.question { font: 700 1rem/1.25 var(--font-heading) }
.cases-explained .question { font-weight: 400 }
.case > p { margin: 2px 0 0 31px; font: .95rem/1.25 var(--font-heading) }
.case .evidence { font-style: italic; color: #63513a }
.case .lead { color: #a93c16; font: .8rem/1.3 var(--font-sans) }
.case > footer button { flex: none }
.case .answer { color: #2f6135 }
.case > footer { display: flex; gap: 8px; align-items: center; justify-content: space-between; margin: 4px 0 0 31px; color: #75603f; font-size: .8rem }

.chapter { padding-bottom: 6px; border-radius: 8px; animation: settle .5s ease-out }
.chapter h3 { padding-top: 8px; margin-top: 6px }
.chapter[aria-current] { background: #fffaee; box-shadow: 0 0 0 1px #d8c7a2 }
.chapter li { display: flex; gap: 9px; align-items: start; margin: 0; padding: 4px 8px; font: 1rem/1.3 var(--font-heading) }
.chapter .cause .entry { font-weight: 700 }

.standing-waiting { --pin: var(--rust) }
.standing-deeper, .standing-unjudged { --pin: #54443a }
.standing-explained { --pin: var(--moss) }
.disc { flex: none; width: 22px; border-radius: 50%; background: var(--pin); color: #fff; font: 700 .78rem/22px var(--font-sans); text-align: center }

.pin { cursor: pointer }
.pin circle { fill: var(--pin); stroke: #fff; stroke-width: 2; transition: fill .3s }
.pin text { fill: #fff; font: 700 12px var(--font-sans); text-anchor: middle; dominant-baseline: central }
.pin.standing-waiting circle { animation: beckon 1.1s ease-in-out infinite alternate }
@keyframes beckon { to { scale: 1.25 } }

/* A pin mustn't get between a tile and its square. */
.holding .pins, .places { pointer-events: none }
.places path { fill: var(--gold); fill-opacity: .2; stroke: var(--rust); stroke-width: 3; stroke-dasharray: 8 5; stroke-linejoin: round }

.spotlights { pointer-events: none }
.spotlights > * { animation: appear .8s ease-out backwards }
.spotlights path { fill: none; stroke: #fffbe8; stroke-width: 4; stroke-linejoin: round; filter: drop-shadow(0 0 5px #d98e00) }
@keyframes appear { from { opacity: 0 } }
