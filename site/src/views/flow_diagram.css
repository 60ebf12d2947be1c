.scroller { overflow-x: auto; padding-bottom: 0.5rem }
.flow-chart { position: relative; container-type: inline-size }
.flow-chart > svg { position: absolute; inset: 0; width: 100%; height: 100%; overflow: visible }

path {
  fill: none;
  stroke: var(--ink);
  stroke-width: 2.5;
  stroke-dasharray: 7 5;
  vector-effect: non-scaling-stroke;
}

.node {
  position: absolute;
  translate: 0 -50%;
  display: grid;
  grid-template-columns: minmax(0, 1fr);
  padding: 0.45rem 0.7rem;
  border: 1px solid color-mix(in oklab, var(--ink) 35%, transparent);
  border-radius: 8px;
  background: var(--wash);
  font-size: 13px;
  line-height: 1.35;
}
.node.floor { border: 2px solid var(--ink) }
.node.unreached { border: 1px dashed var(--bad); background: var(--card); --ink: var(--bad) }

strong { display: flex; align-items: center; gap: 0.35rem; color: var(--ink); font-size: 15px }
strong, span { overflow: hidden; text-overflow: ellipsis; white-space: nowrap }
small { font-weight: 400 }
.alone { color: var(--caution); font-style: italic }

@container (width < 32rem) {
  .node { padding-inline: 0.4rem; font-size: 12px }
  strong { font-size: 13px }
  strong :global(svg), small { display: none }
}

path.faded { opacity: 0.2 }
.node.faded { border-color: var(--border); background: var(--card); color: var(--muted-foreground) }
.node.faded strong { color: inherit }

/* The dashes run a few times in the direction that speech travels, and then rest. */
@media (prefers-reduced-motion: no-preference) {
  path { animation: run 0.6s linear 8 }
}
@keyframes run { to { stroke-dashoffset: -12 } }
