/* Dialogs are on the same paper as the notebook. */
.paper-dialog { width: min(640px, 100vw - 24px); max-width: none; background: var(--cream); color: var(--ink) }
.paper-dialog > header { display: flex; align-items: center; justify-content: space-between }
.paper-dialog h2 { margin: 0; font-size: 1.5rem }
.paper-dialog h3 { font-size: 1.15rem }

.scales { display: grid; grid-template-columns: repeat(auto-fit, minmax(160px, 1fr)); gap: 10px }
.scales button { display: grid; gap: 4px; place-content: start; padding: 14px; border: 1px solid #d8c7a2; border-radius: 10px; background: #fffaee; text-align: left; white-space: normal }
.scales button:hover { border-color: var(--rust) }
.scales strong { font: 700 1.2rem var(--font-heading); color: #a93c16 }

.hard-scales, .this-town { display: flex; flex-wrap: wrap; gap: 6px 10px }
.hard-scales p { flex-basis: 100%; margin: 0 }
.hard-scales strong { color: #a93c16 }
.hard-scales button, .this-town > * { flex: 1 1 auto }

.saved-towns { padding-top: 12px; border-top: 1px solid #d8c7a2 }
.saved-towns header { display: flex; flex-wrap: wrap; gap: 0 12px; align-items: baseline; justify-content: space-between }
.saved-towns :is(h3, p) { margin: 0 }
.saved-towns p { color: #75603f; font-size: .85rem }
.saved-towns ul { max-height: max(30dvh, 160px); overflow-y: auto; margin: 8px 0 0; padding: 0; border: 1px solid #d8c7a2; border-radius: 10px; background: #fffaee; list-style: none; scrollbar-width: thin }
.saved-towns ul li + li { margin: 0; border-top: 1px solid #efe1c2 }
.saved-towns a { display: flex; gap: 12px; align-items: center; justify-content: space-between; box-sizing: border-box; min-height: 44px; padding: 4px 14px; border-radius: 9px; color: inherit; line-height: 1.2; text-decoration: none; outline-offset: -2px }
.saved-towns a:hover { background: #efe1c2 }
.saved-towns strong { font: 700 1.05rem var(--font-heading); color: #a93c16 }
.saved-towns .state { flex: none; color: #75603f; font-size: .85rem }
.saved-towns .finished { color: #2f6135; font-weight: 700 }

.paper-dialog .book { height: min(56dvh, 560px); max-height: none; border-radius: 8px; background: #fff }
.book td { padding-block: 4px; white-space: normal }
.book em { font-family: var(--font-heading); font-size: 1rem }
.tile-name { display: flex; gap: 8px; align-items: center; line-height: 1.2 }
.tile-name .swatch { flex: none; width: 38px; height: 38px }
.tile-name small { display: block; color: #75603f }

.trays section { display: grid; grid-template-columns: 76px minmax(0, 1fr); gap: 6px; align-items: start; padding-block: 8px; border-top: 1px solid #d8c7a2 }
.trays h3 { margin: 0; color: #a93c16 }
.trays ul { display: grid; grid-template-columns: repeat(auto-fill, minmax(124px, 1fr)); gap: 6px 0; margin: 0; padding: 0; font-size: .85rem; list-style: none }
.paper-dialog .trays li { gap: 6px; margin: 0 }
.trays .swatch { width: 30px; height: 30px }

.example { display: grid; grid-template-columns: repeat(4, 1fr); gap: 22px; max-width: 440px; width: 100%; margin-inline: auto }
.example figure { position: relative; margin: 0; text-align: center }
.example figure + figure::before { content: "←"; position: absolute; top: 26%; left: -22px; width: 22px; color: #75603f }
.example .swatch { width: 100%; height: auto }
.example strong { display: block }
.paper-dialog li + li { margin-top: .4em }
