.findings { display: grid; gap: 0.6rem; margin: 0; padding: 0; list-style: none; outline: none }
li { display: grid; gap: 0.4rem; margin: 0; padding: 0.75rem; border-radius: 10px; background: var(--paper) }
h2 { display: flex; align-items: center; gap: 0.4rem; margin: 0; font-size: 1rem }
p { margin: 0; font-size: 0.875rem }
.row { --gap: 0.25rem }
.fix { height: auto; padding-block: 0.3rem; background: var(--primary); color: var(--primary-foreground); white-space: normal }
.all-clear { display: grid; justify-items: center; gap: 0.5rem; padding: 2rem 1rem 0.5rem; text-align: center }
.all-clear :global(svg) { width: 2.5rem; height: 2.5rem; color: var(--primary-text) }
