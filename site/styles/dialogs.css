/* Dialogs are on the same paper as the notebook. */
.paper-dialog { width: min(640px, 100vw - 24px); max-width: none; background: var(--cream); color: var(--ink) }
.paper-dialog > header { display: flex; align-items: center; justify-content: space-between }
.paper-dialog h2 { margin: 0; font-size: 1.5rem }
.paper-dialog h3 { font-size: 1.15rem }

.scales { display: grid; grid-template-columns: repeat(auto-fit, minmax(160px, 1fr)); gap: 10px }
.scales button { display: grid; gap: 4px; align-content: start; padding: 14px; border: 1px solid #d8c7a2; border-radius: 10px; background: #fffaee; text-align: left; white-space: normal }
.scales button:hover { border-color: var(--rust) }
.scales strong { font: 700 1.2rem var(--font-heading); color: #a93c16 }
