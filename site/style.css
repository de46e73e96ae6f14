@import "stet/look";

@palette { color: #2f6b4a; gray: warm }

:root {
  --font-heading: "Iowan Old Style", "Palatino Linotype", Palatino, Charter, "DejaVu Serif", serif;
  --peach: #cf4c31;
  --paper: light-dark(#f6f0e4, #171a16);
  --chosen: light-dark(#e6f1e2, #22392b);
}

body { background: var(--paper) }

.panel {
  min-width: 0;
  border: 1px solid var(--border);
  border-radius: 14px;
  background: var(--card);
  box-shadow: 0 1px 3px rgb(60 40 10 / 0.07);
}

.padded { display: grid; grid-template-columns: minmax(0, 1fr); gap: 0.5rem; padding: 1rem }
.padded > header { display: flex; flex-wrap: wrap; align-items: baseline; gap: 0 0.75rem; margin-bottom: 0.2rem }
.padded > header h2 { margin: 0; font-size: 1.1rem }
.padded > header p { margin: 0; color: var(--muted-foreground); font-size: 0.85rem }

/* The frame */

.app { max-width: 88rem; margin: auto; padding: 0 1.25rem 2rem }
.app > main { display: grid; grid-template-columns: minmax(0, 1fr) 24rem; gap: 1rem; align-items: start; padding: 0 }
.app > main > * { grid-column: 1 }
.stage { overflow: hidden }
.unread { margin: 0 0 1rem }

.masthead { display: flex; flex-wrap: wrap; align-items: center; gap: 0.5rem 0.6rem; padding: 0.6rem 0 }
.masthead hgroup { display: block; flex: 1 0 15rem; margin: 0 }
.masthead h1 { margin: 0; font-size: 1.3rem; line-height: 1.2 }
.masthead p { margin: 0; font-size: 0.85rem }
.masthead .row { --gap: 0.25rem }

/* The settings */

.app > main > .sidebar { grid-area: 1 / 2 / span 3; position: sticky; top: 1rem; display: flex; flex-direction: column; max-height: calc(100dvh - 5rem) }
.sidebar [role=tablist] { flex: none; gap: 0; padding: 0.25rem 1rem 0 }
.sidebar [role=tab] { flex: auto; justify-content: center }
.sidebar [role=tabpanel] { display: grid; gap: 1rem; margin: 0; padding: 1rem; overflow-y: auto }
.count { min-width: 1.5em; padding: 0 0.35em; border-radius: 1em; background: #ffc233; color: #3a2510; font: 700 0.8rem/1.5 var(--font-sans) }
.switches { display: grid; grid-template-columns: 2fr 3fr }
.hint { margin: 0.4rem 0 0; color: var(--muted-foreground); font-size: 0.8rem }
.slider > span { display: flex; justify-content: space-between }
.beside { display: flex; justify-content: space-between; align-items: center }
.beside input { width: 5.5rem; text-align: right }
.beside select { width: auto }

.code { padding: 0.1em 0.4em; border-radius: 5px; background: var(--chosen); color: var(--primary-text); font-weight: 700 }
.crate-heading { display: flex; align-items: center; gap: 0.5rem }
.crate-heading [aria-label=Produce] { flex: 1; height: 2.8rem; font: 600 1.1rem var(--font-heading) }
.crate-heading [aria-label=Produce] span { flex: 1; text-align: left }
.produce-list { width: min(23rem, 95vw) }
.produce-list small { margin-left: auto; padding-left: 0.5rem; white-space: normal; text-align: right }

.choices { display: grid; grid-template-columns: repeat(var(--columns), minmax(0, 1fr)); gap: 0.3rem; margin: 0; padding: 0; border: 0 }
.choices legend { margin-bottom: 0.3rem; padding: 0; font-size: inherit; font-weight: 500 }
.choices button { flex-direction: column; gap: 0; width: 100%; height: auto; padding: 0.35rem 0.2rem; box-shadow: none; opacity: 1 }
.choices button[aria-pressed=true] { border-color: var(--primary); background: var(--chosen); box-shadow: inset 0 0 0 1px var(--primary); color: var(--foreground) }
.choices small { color: var(--muted-foreground); font-weight: 400 }
.choices .profile { width: 4.5rem; height: auto; fill: var(--primary) }
.profile circle { fill: var(--card); stroke: var(--peach); stroke-width: 2 }

/* The layout board */

.shelf { display: grid; grid-template-columns: 1.6rem minmax(0, 1fr) 5.6rem; align-items: center; gap: 0.5rem; text-align: center }
.shelf ul { min-height: 3.3rem; padding: 0.3rem; gap: 0.3rem; border-radius: 10px; background: var(--paper) }
.shelf li { padding-block: 0.25rem }
.crate-chip { display: flex; align-items: center; gap: 0.4rem; line-height: 1.2; text-align: left }
.crate-chip small { display: block; color: var(--muted-foreground) }
.crate-chip.left-out img { filter: grayscale(1) }
.crate-chip.left-out small { color: var(--destructive) }

@media (max-width: 62rem) {
  .app { padding-inline: 0.6rem }
  .app > main { grid-template-columns: minmax(0, 1fr) }
  .app > main > .sidebar { grid-area: auto; position: static; max-height: none }
}

@media (max-width: 40rem) {
  .shelf { grid-template-columns: 1.6rem minmax(0, 1fr); gap: 0.25rem }
  .shelf ul { grid-area: 2 / 1 / auto / -1 }
  .shelf > :is(button, small) { grid-area: 1 / 2; justify-self: end }
}

@media print {
  body { background: white }
  .app { padding: 0 }
  .app:has(dialog[open]) > :not(dialog) { display: none }
}
