.tree { --line: 1.5px solid color-mix(in srgb, var(--muted-foreground) 55%, transparent); --reach: 1rem }
ul { list-style: none; margin: 0; padding: 0 }
li { position: relative; margin: 0 }
.node { padding-block: .25rem; overflow-wrap: anywhere }
.node :global(.kin) { display: grid; gap: .1rem; color: inherit; text-decoration: none; line-height: 1.3 }
.node :global(strong) { font: 600 1.1rem/1.2 var(--font-heading) }
.node :global(small) { font-size: .75rem }
a.kin:hover { background: var(--muted) }
.row { flex-wrap: wrap; justify-content: space-between; gap: .15rem .5rem; font-size: .9rem }
.badge { font-size: .7rem; padding-block: 0 }

/* Each parent draws its own part of the bracket that joins it to its calf. */
li::before, li::after { content: ""; position: absolute; inset-inline-start: 0 }

/* On a phone, parents are indented under their calf. */
@media screen and (max-width: 61.99rem) {
  ul { margin-inline-start: .6rem }
  li { padding-inline-start: var(--reach) }
  li::before { top: 0; width: var(--reach); height: 2.4rem; border-inline-start: var(--line); border-bottom: var(--line) }
  li:first-child::after { inset-block: 0; border-inline-start: var(--line) }
}

/* Otherwise each generation has a column. */
@media print, (min-width: 62rem) {
  .tree { container-type: inline-size; break-inside: avoid }
  .branch { display: flex; align-items: center }
  .node { flex: none; width: calc((100cqw - 6 * var(--reach)) / 4) }
  ul { position: relative; display: grid; grid-auto-rows: 1fr; padding-inline-start: var(--reach) }
  ul::before { content: ""; position: absolute; inset-inline-start: 0; top: 50%; width: var(--reach); border-top: var(--line) }
  li { padding-inline-start: var(--reach) }
  li::before { width: var(--reach); height: 50%; border-inline-start: var(--line) }
  li:first-child::before { top: 50%; border-top: var(--line); border-start-start-radius: .5rem }
  li:last-child::before { top: 0; border-bottom: var(--line); border-end-start-radius: .5rem }
}
