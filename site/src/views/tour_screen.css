.tour {
  display: grid;
  grid-template-columns: minmax(0, 1fr) minmax(0, 0.85fr);
  gap: 2rem;
  align-items: start;
}

.example {
  display: flex;
  flex-wrap: wrap;
  align-items: center;
  justify-content: space-between;
  gap: 0.5rem 1rem;
  padding: 0.5rem 0.6rem 0.5rem 1rem;
  border-radius: var(--radius);
  background: var(--sea);
  font-size: 0.9rem;
}
.example p { max-width: none; margin: 0 }
.example button { background: var(--card) }

.stops { list-style: none; margin: 0; padding: 0 }
.stops > li { margin: 0 }

.stop {
  position: relative;
  display: flex;
  gap: 0.9rem;
  padding: 0.9rem 1rem;
  border: 1px solid var(--border);
  border-radius: var(--radius);
  background: var(--card);
}
.stop:hover { border-color: var(--tone); box-shadow: 0 2px 12px rgb(0 0 0 / 8%) }

.stop-number {
  flex: none;
  display: grid;
  place-items: center;
  width: 1.9rem;
  height: 1.9rem;
  border-radius: 50%;
  background: var(--tone);
  color: var(--card);
  font-weight: 700;
}

.stop-body { flex: 1; min-width: 0; display: grid; gap: 0.5rem }
.stop header { display: flex; flex-wrap: wrap; align-items: baseline; gap: 0.15rem 0.75rem }
.stop header .muted { flex: 1 0 auto; font-size: 0.875rem }
.stop h2 { margin: 0; font-size: 1.25rem }
.stop h2 a { color: inherit; text-decoration: none }

/* The town's link covers its whole card. */
.stop h2 a::after { content: ""; position: absolute; inset: 0 }

.worst { margin: 0; color: var(--tone); font-size: 0.875rem }

aside { position: sticky; top: 4.5rem }
aside p { margin-top: 0.6rem; font-size: 0.85rem }

@media (max-width: 56rem) {
  .tour { grid-template-columns: minmax(0, 1fr) }
}
