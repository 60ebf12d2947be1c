.map {
  margin: 0;
  overflow: hidden;
  border: 1px solid var(--border);
  border-radius: var(--radius);
  background: var(--sea);
}
svg { display: block; width: 100%; height: auto }
figcaption { padding: 0.5rem 1rem; color: var(--muted-foreground); font-size: 0.85rem }

.land, .abroad { stroke: light-dark(#b9c6bf, #4a524d); stroke-width: 1.2; stroke-linejoin: round }
.land { fill: var(--land) }
.abroad { fill: var(--sea) }
.town { fill: light-dark(#cfc8b6, #57534a) }

.road { stroke: var(--primary-text); stroke-width: 2.5; stroke-linecap: round }
.road.blocked { stroke: var(--bad); stroke-dasharray: 2 7 }

text { text-anchor: middle; dominant-baseline: central; font-size: 13px; font-weight: 700 }
.pin circle { fill: var(--tone); stroke: var(--land); stroke-width: 2 }
.pin text { fill: var(--card) }
.name {
  fill: var(--foreground);
  font-size: 14px;
  font-weight: 600;
  paint-order: stroke;
  stroke: var(--land);
  stroke-width: 4;
  stroke-linejoin: round;
}
