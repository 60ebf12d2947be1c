.scroller { overflow-x: auto }

.paths { table-layout: fixed; width: 100%; margin: 0; border-collapse: separate; border-spacing: 3px }
.paths tr, .paths th, .paths td { padding: 0; border: 0; background: none; vertical-align: middle }
.paths thead th { padding-block: 0.25rem; vertical-align: bottom; text-align: center; color: var(--foreground); font-size: 0.85rem }
.paths tbody th { padding-inline-end: 0.5rem; text-align: end }
.paths .corner { width: 6.2rem; color: var(--muted-foreground); font-size: 0.72rem; white-space: nowrap }
.corner span { display: block; padding-inline-end: 0.5rem; text-align: end }

.chosen .language { border-color: var(--ink) }

.cell, thead div { container-type: inline-size }

.cell {
  display: grid;
  place-content: center;
  width: 100%;
  min-width: 0;
  height: 3.7rem;
  padding: 0.2rem;
  border-radius: 6px;
  background: color-mix(in oklab, var(--tone) var(--strength), var(--card));
  color: var(--tone);
  font-size: 0.85rem;
  line-height: 1.15;
  text-align: center;
  cursor: pointer;
  --strength: 13%;
}
.cell strong { display: flex; align-items: center; justify-content: center; gap: 0.2rem }
.cell small { color: inherit; font-size: 0.72rem }
.cell:hover { box-shadow: inset 0 0 0 1px var(--tone) }
.cell[aria-pressed="true"] { box-shadow: inset 0 0 0 2px var(--tone) }

/* On a phone, or with many languages, a square has room only for its icon. */
@container (width < 5.4rem) {
  .cell span, .cell small { display: none }
}
@container (width < 4.4rem) {
  thead th span { display: inline-block; writing-mode: vertical-rl; rotate: 180deg }
}

.legend { display: flex; flex-wrap: wrap; justify-content: end; gap: 0.2rem 1rem; margin: 0; padding: 0 }
.legend li { display: flex; align-items: center; gap: 0.25rem; margin: 0; color: var(--tone); font-size: 0.78rem }

.same { --tone: var(--muted-foreground); --strength: 6% }
.same strong { font-weight: 400 }
.direct { --tone: var(--good); --strength: 17% }
.relay { --tone: var(--good); --strength: 7% }
.long { --tone: var(--caution) }
.broken { --tone: var(--bad) }
