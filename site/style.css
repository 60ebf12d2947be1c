@import "stet/look";

@palette { color: #0b6b57; gray: warm }

:root {
  --font-heading: "Iowan Old Style", Charter, Georgia, "Liberation Serif", serif;
  --radius: 10px;
  --good: light-dark(#15734f, #5fcf9f);
  --caution: light-dark(#955c00, #eab54f);
  --bad: light-dark(#b8302a, #ff8d84);
  --paper: light-dark(#f8f5ee, #161513);
  --sea: light-dark(#e4eeec, #182322);
  --land: light-dark(#fdfaf1, #2a2822);
}

@media screen {
  body { background: var(--paper) }
}

main.flow > * + * { margin-top: 1.25rem }
h1 { font-size: 2rem }
h1, h2, .brand { overflow-wrap: anywhere }

[data-status="ready"] { --tone: var(--good) }
[data-status="has_warnings"], [data-severity="warning"] { --tone: var(--caution) }
[data-status="has_problems"], [data-severity="problem"] { --tone: var(--bad) }
[data-severity="note"] { --tone: var(--muted-foreground) }

/* Each language keeps one colour everywhere. Its name is always beside it. */
[data-language] {
  --ink: light-dark(oklch(0.48 0.12 var(--hue)), oklch(0.8 0.11 var(--hue)));
  --wash: light-dark(oklch(0.955 0.028 var(--hue)), oklch(0.29 0.04 var(--hue)));
}
[data-language="english"] { --hue: 255 }
[data-language="afrikaans"] { --hue: 60 }
[data-language="ndebele"] { --hue: 325 }
[data-language="xhosa"] { --hue: 200 }
[data-language="zulu"] { --hue: 150 }
[data-language="sepedi"] { --hue: 350 }
[data-language="sesotho"] { --hue: 120 }
[data-language="setswana"] { --hue: 215 }
[data-language="swati"] { --hue: 45 }
[data-language="venda"] { --hue: 165 }
[data-language="tsonga"] { --hue: 100 }
[data-language="sign"] { --hue: 305 }
[data-language="nama"] { --hue: 80 }
[data-language="shona"] { --hue: 135 }
[data-language="portuguese"] { --hue: 280 }

.languages { display: flex; flex-wrap: wrap; gap: 0.35rem; margin: 0; padding: 0; list-style: none }

.language {
  margin: 0;
  padding: 0.1rem 0.6rem;
  border: 1px solid transparent;
  border-radius: 1rem;
  background: var(--wash);
  color: var(--ink);
  font-size: 0.85rem;
  font-weight: 600;
  white-space: nowrap;
}
.language.withheld { border: 1px dashed var(--bad); background: none; color: var(--bad) }

.panel {
  display: grid;
  grid-template-columns: minmax(0, 1fr);
  gap: 0.8rem;
  padding: 1rem 1.15rem 1.15rem;
  border: 1px solid var(--border);
  border-radius: var(--radius);
  background: var(--card);
}
.panel > * { margin-block: 0 }
.panel :is(table, thead, tr) { --row-background: var(--card) }
.panel > header { display: flex; flex-wrap: wrap; align-items: center; justify-content: space-between; gap: 0.5rem }
.panel h2 { display: flex; align-items: center; gap: 0.45rem; margin: 0; font-size: 1.1rem }

.people { display: grid; gap: 0.6rem; margin: 0; padding: 0; list-style: none; outline: none }
.people:empty { display: none }
.people > li { display: flex; align-items: center; gap: 0.65rem; margin: 0 }
.people > li > div { flex: 1; min-width: 0; display: grid; line-height: 1.3; overflow-wrap: anywhere }
.people small { color: var(--muted-foreground) }

.toolbar { margin-inline-start: auto; --gap: 0.1rem; flex-wrap: nowrap }

.editor { width: min(36rem, 100vw - 2rem) }
.fields { display: flex; flex-wrap: wrap; align-items: start; gap: 0.75rem }
.fields > * { flex: 1 1 8rem; margin: 0 }
.field { display: grid; gap: 0.35rem }
.field > label { margin: 0 }
.panel > p.muted { font-size: 0.875rem }

.eyebrow { color: var(--primary-text); font-size: 0.75rem; font-weight: 700; letter-spacing: 0.06em; text-transform: uppercase }

@media print {
  .screen-only, .shell > header { display: none }
}
