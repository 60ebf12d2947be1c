.findings { display: grid; gap: 0.7rem; margin: 0; padding: 0; list-style: none }
.findings:empty { display: none }
.findings li, .all-clear { display: flex; gap: 0.6rem; margin: 0; font-size: 0.9rem }
.findings :global(svg), .all-clear :global(svg) { flex: none; margin-top: 0.15rem; color: var(--tone) }
.findings p { margin: 0; color: var(--muted-foreground); font-size: 0.85rem }

.all-clear { color: var(--tone); font-weight: 600; --tone: var(--good) }
