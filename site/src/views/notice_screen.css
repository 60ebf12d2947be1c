.spread { display: grid; grid-template-columns: minmax(0, 1fr) 21rem; gap: 1.25rem; align-items: start }

.poster {
  padding: clamp(1.25rem, 4vw, 3rem);
  border-top: 0.6rem solid var(--primary);
  background: var(--card);
  box-shadow: 0 1px 3px rgb(0 0 0 / 12%), 0 8px 28px rgb(0 0 0 / 7%);
}
.poster p { margin: 0 }
.poster h2, .poster h3 { font-family: var(--font-heading) }
.poster h2 { margin: 0.3rem 0 1.5rem; font-size: clamp(1.7rem, 4vw, 2.5rem); line-height: 1.1 }
.poster h3 { margin: 0; font-size: 1.4rem }

.entry { padding-block: 0.9rem; border-top: 1px solid var(--border); break-inside: avoid }

/* A rule sets apart a town's hearings that have other languages. */
.sittings {
  display: grid;
  grid-template-columns: repeat(auto-fit, minmax(14rem, 1fr));
  align-items: center;
  gap: 0.4rem 1.5rem;
  break-inside: avoid;
}
.sittings + .sittings { margin-top: 0.6rem; padding-top: 0.6rem; border-top: 1px dashed var(--border) }
.sittings div p { color: var(--muted-foreground); font-size: 0.9rem }
.offer { font-weight: 600 }

.caution a { font-weight: 600 }
.caution p { margin: 0.2rem 0 0; font-size: 0.9rem }

@media (max-width: 56rem), print {
  .spread { grid-template-columns: minmax(0, 1fr) }
  aside { order: -1 }
}

@media print {
  .poster { padding: 1.5rem 0 0; box-shadow: none }
}
