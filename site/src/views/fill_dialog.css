.filling { width: min(42rem, 100vw - 2rem) }

.outcomes { max-height: 60dvh; margin-block: 0.5rem; padding: 0; border-block: 1px solid var(--border); overflow-y: auto; list-style: none }
.outcomes > li { margin: 0; padding: 0.6rem 0.25rem; overflow-wrap: anywhere }
.outcomes > li + li { border-top: 1px solid var(--border) }
.outcomes p, .flags { margin: 0.15rem 0 0 1.6rem; font-size: 0.9rem }

.heading { display: flex; align-items: start; justify-content: space-between; gap: 0.5rem }
.heading label { margin: 0 }
.heading small { display: inline-block; color: var(--muted-foreground) }

.gained { color: var(--good); font-weight: 600 }
.shortfall { color: var(--bad); font-weight: 600 }

.flags { padding: 0; list-style: none }
.flags:empty { display: none }
.flags li { display: flex; gap: 0.35rem; margin: 0; color: var(--tone); font-size: 0.85rem }
.flags :global(svg) { flex: none; margin-top: 0.15rem }
