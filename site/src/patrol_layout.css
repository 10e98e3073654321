.patrol {
  display: grid;
  grid-template: "queue work" / 20rem minmax(0, 1fr);
  align-items: start;
  gap: 2rem;
  width: 100%;
  max-width: 74rem;
  margin-inline: auto;
  padding: 1.5rem;
}
.work { grid-area: work }
.queue { grid-area: queue; position: sticky; top: 5rem; max-height: calc(100dvh - 6.5rem); overflow-y: auto }

h2 { display: flex; justify-content: space-between; align-items: baseline; padding: .5rem .75rem }
h2 small { font: .85rem var(--font-sans); color: var(--muted-foreground) }
.filter { padding: 0 .75rem .6rem }
ol { margin: 0; padding: 0; list-style: none }
li { margin: 0; border-top: 1px solid var(--border) }
a { display: grid; gap: .15rem; padding: .7rem .75rem; color: inherit; text-decoration: none; outline-offset: -2px }
a:hover { background: var(--muted) }
a[aria-current] { background: var(--selected); box-shadow: inset 3px 0 var(--primary) }
.queued-title { overflow-wrap: anywhere }
.for-others .queued-title { font-weight: 400; color: var(--muted-foreground) }
.tags { display: flex; flex-wrap: wrap; gap: .3rem; margin-top: .2rem }

@media (max-width: 56rem) {
  .patrol { grid-template: "work" "queue" / minmax(0, 1fr); align-content: start; gap: 1rem; padding: 1rem }
  .queue { position: static; max-height: none }
  .has-run .queue { display: none }
}
