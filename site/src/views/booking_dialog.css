.booking { width: min(38rem, 100vw - 2rem) }
.booking input { width: 100% }

.prospects { gap: 0; max-height: min(28rem, 55dvh); margin-block: 0.5rem; overflow-y: auto }
.prospects > li { padding: 0.6rem 0.25rem 0.6rem 0; border-bottom: 1px solid var(--border) }
.effects { display: flex; flex-wrap: wrap; gap: 0.25rem; margin-top: 0.3rem }
.so-far { margin: 0 auto 0 0; font-size: 0.9rem }
