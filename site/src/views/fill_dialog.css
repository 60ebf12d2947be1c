.filling { width: min(42rem, 100vw - 2rem) }

.outcomes { max-height: 55dvh; margin-block: 0.5rem; padding: 0; overflow-y: auto; list-style: none }
.outcomes > li { margin: 0; padding: 0.6rem 0.25rem; border-top: 1px solid var(--border); overflow-wrap: anywhere }
.outcomes p, .flags { margin: 0.15rem 0 0 1.6rem; font-size: 0.9rem }

.heading { display: flex; align-items: start; justify-content: space-between; gap: 0.5rem }
.heading label { margin: 0 }
.heading small { display: inline-block; color: var(--muted-foreground) }

.gained { color: var(--good); font-weight: 600 }
.shortfall { color: var(--bad); font-weight: 600 }

.flags { padding-inline-start: 1rem; list-style: disc }
.flags:empty { display: none }
.flags li { margin: 0; color: var(--tone); font-size: 0.85rem }
