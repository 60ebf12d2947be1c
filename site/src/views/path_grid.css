.scroller { overflow-x: auto }

.paths { width: 100%; margin: 0; border-collapse: separate; border-spacing: 3px }
.paths tr, .paths th, .paths td { padding: 0; border: 0; background: none; vertical-align: middle }
.paths thead th { padding: 0.25rem; text-align: center; color: var(--foreground); font-size: 0.85rem }
.paths tbody th { width: 1%; padding-inline-end: 0.5rem; text-align: end }
.paths .corner { color: var(--muted-foreground); font-size: 0.72rem; white-space: nowrap }
.corner span { display: block; padding-inline-end: 0.5rem; text-align: end }

.chosen .language { border-color: var(--ink) }

.cell {
  display: grid;
  place-content: center;
  width: 100%;
  min-width: 6.2rem;
  height: 3.4rem;
  padding: 0.2rem;
  border-radius: 6px;
  background: color-mix(in oklab, var(--tone) var(--strength), var(--card));
  color: var(--tone);
  font-size: 0.85rem;
  line-height: 1.15;
  text-align: center;
  cursor: pointer;
  --strength: 13%;
}
.cell strong { display: flex; align-items: center; justify-content: center; gap: 0.2rem }
.cell small { color: inherit; font-size: 0.72rem }
.cell:hover { box-shadow: inset 0 0 0 1px var(--tone) }
.cell[aria-pressed="true"] { box-shadow: inset 0 0 0 2px var(--tone) }

.same { --tone: var(--muted-foreground); --strength: 6% }
.same strong { font-weight: 400 }
.direct { --tone: var(--good); --strength: 17% }
.relay { --tone: var(--good); --strength: 7% }
.long { --tone: var(--caution) }
.broken { --tone: var(--bad) }
