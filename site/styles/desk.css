/* The frame of the page: the layers on the left, the map in the middle and the oddities on the right. */
:root { --soil: #241c17; --cream: #f6ecd6; --gold: #f4c35a; --rust: #c2491f; --moss: #3f7a45 }

:root, body { background: var(--soil) }
h1, h2, h3 { font-family: var(--font-heading) }

.desk {
  display: grid;
  grid-template: "head head head" auto "strata main cases" minmax(0, 1fr) / 188px minmax(0, 1fr) clamp(300px, 26vw, 400px);
  gap: 6px 18px;
  box-sizing: border-box;
  height: 100dvh;
  min-height: 600px;
  max-width: 1800px;
  margin-inline: auto;
  padding: 10px 18px 16px;
  background: var(--soil);
  color: var(--cream);
}

.desk > header { grid-area: head; display: grid; grid-template-columns: subgrid; align-items: center }
.desk > header h1 { margin: 0; font-size: 1.05rem; font-style: italic; font-weight: 400; line-height: 1.1; color: #d9c5a0 }
.calendar { margin: 0; font-size: 2rem; font-weight: 400; line-height: 1.2; text-align: center; white-space: nowrap }
.hard-mark { padding: 2px 8px; border-radius: 10px; background: var(--rust); color: #fff; font: 700 .8rem var(--font-sans); vertical-align: middle }
.year { display: inline-block; min-width: 3.2em; margin-left: .2em; color: var(--gold); text-align: left; font-variant-numeric: lining-nums tabular-nums }

.desk > main { grid-area: main; display: grid; grid-template: minmax(0, 1fr) auto auto / minmax(0, 1fr); gap: 6px }

.toolbar { display: flex; justify-content: end }
.toolbar button { color: #e4d3b2 }
