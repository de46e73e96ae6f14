.outcome { display: grid; grid-template-columns: 1fr 1.2fr 1fr; gap: 0; margin: 0 }
.outcome div { display: flex; flex-wrap: wrap; align-items: baseline; align-content: start; gap: 0 0.5rem; padding: 0.55rem 1rem }
.outcome div + div { border-left: 1px solid var(--border) }
dt { color: var(--foreground); font-weight: 600 }
dd { width: 100%; margin: 0; color: var(--muted-foreground); font-size: 0.8rem }
.figure { width: auto; color: var(--primary-text); font: 600 1.45rem var(--font-heading) }
.figure.danger { color: var(--destructive) }

.balance { display: flex; justify-content: space-evenly; align-items: center; margin: 0; padding: 0.5rem; border-top: 1px solid var(--border); color: var(--muted-foreground); font-size: 0.85rem }
.term { text-align: center; flex: 1 }
.term b { color: var(--foreground); font-size: 1.05rem; font-variant-numeric: tabular-nums }
.sign { font-size: 1.1rem }

@media (max-width: 40rem) {
  .outcome div { display: block; padding: 0.5rem 0.6rem }
  .figure { font-size: 1.2rem }
  dt { font-size: 0.8rem }
  .term { font-size: 0.75rem }
  .term b { display: block }
}
