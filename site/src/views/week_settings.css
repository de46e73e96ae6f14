.line { display: grid; grid-template-columns: minmax(0, 1fr) 7rem 5rem; align-items: center; gap: 0.4rem }
.headings { padding-bottom: 0.2rem; color: var(--muted-foreground); font-size: 0.8rem }
.weekday { padding-top: 0.4rem; border-top: 1px solid var(--border) }
.weekday b { font-weight: 600 }
.weekday :global(input) { min-width: 0; text-align: right }
.input span { padding-right: 0.3rem }
details { margin: 0; padding: 0; border: 0 }
summary { padding: 0.4rem 0; color: var(--muted-foreground); font-size: 0.85rem; font-weight: 400 }
.times { flex: 1; color: var(--foreground) }
.choices { margin-bottom: 0.6rem }
.choices :global(button) { min-height: 2.75rem; line-height: 1.15 }
