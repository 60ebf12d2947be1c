.leg {
  display: flex;
  align-items: center;
  gap: 0.25rem;
  min-height: 2.3rem;
  margin-inline-start: 1.95rem;
  padding-inline-start: 1.8rem;
  border-inline-start: 2px solid var(--primary-text);
  color: var(--muted-foreground);
  font-size: 0.85rem;
}
.leg p { margin: 0.25rem 0 }
.blocked, .unchecked { border-inline-start: 2px dotted; font-weight: 600 }
.blocked { color: var(--bad) }
.unchecked { color: var(--caution) }
