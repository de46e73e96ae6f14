.setup-sheet { display: block; width: 54rem; max-width: calc(100vw - 1rem); background: white; font-size: 0.85rem }
header { display: flex; flex-wrap: wrap; justify-content: space-between; align-items: start; gap: 0.5rem }
h2 { font: 600 1.6rem var(--font-heading) }
h3 { margin: 1.3rem 0 0.3rem; font: 600 1.05rem var(--font-heading); break-after: avoid }
p, ul { margin: 0 }
h3 + p { break-after: avoid }

.map { display: grid; gap: 3px; margin: 1rem 0 0 }
.map div { display: flex; min-height: 2.3rem; outline: 1px dashed #bbb; outline-offset: -1px }
.map span { position: relative; display: flex; flex-wrap: wrap; justify-content: center; align-items: center; gap: 0 0.3rem; overflow: hidden; border: 1px solid #9a7040; background: #fdf7ec }
figcaption { margin: 0; text-align: center }

.setup-sheet :global(:is(th, td)) { height: auto; padding: 0.2rem 0.4rem; background: white; font-size: 0.8rem }
.setup-sheet :global(.order :is(th, td):not(:first-child)) { padding-left: 0.1rem }
.setup-sheet :global(.quantity) { font-weight: 700 }
.setup-sheet :global(.rounds) { margin-top: 0.7rem }
.setup-sheet :global(.rounds thead th) { color: black; font-weight: 700 }
.setup-sheet :global(:is(.order, .rounds, .opening, .stock)) { break-inside: avoid }

@media print {
  .setup-sheet { width: auto; max-width: none }
  .row { display: none }
}
