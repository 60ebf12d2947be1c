.others { display: flex; flex-wrap: wrap; gap: 0.25rem }
.others a {
  display: flex;
  align-items: center;
  gap: 0.4rem;
  padding: 0.3rem 0.7rem;
  border: 1px solid transparent;
  border-radius: 1rem;
  color: var(--muted-foreground);
  font-size: 0.875rem;
  text-decoration: none;
  white-space: nowrap;
}
.others a::before { content: ""; width: 0.55rem; height: 0.55rem; border-radius: 50%; background: var(--tone) }
.others a:hover { color: var(--foreground) }
.others a[aria-current] { border-color: var(--border); background: var(--card); color: var(--foreground) }

.offer { display: flex; flex-wrap: wrap; align-items: center; justify-content: space-between; margin-bottom: 0; padding-block: 0.7rem }

.workbench { display: grid; grid-template: auto 1fr / minmax(0, 1fr) 23rem; gap: 1.25rem; align-items: start }
.following { grid-area: 1 / 1 / span 2 }
.side { display: grid; grid-template-columns: minmax(0, 1fr); gap: 1.25rem }

@media (max-width: 60rem) {
  .workbench { grid-template: none / minmax(0, 1fr) }
  .following { grid-area: auto }
  .others { flex-wrap: nowrap; overflow-x: auto }
}
