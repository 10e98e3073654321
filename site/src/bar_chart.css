figure {
  display: grid;
  grid-template: "name name" auto "ticks plot" 8.5rem ". times" auto / 2.6rem minmax(0, 1fr);
  gap: .35rem .5rem;
  margin: 0;
}
figcaption { grid-area: name; margin: 0 0 .6rem; font-size: 1em; font-weight: 600; color: var(--foreground) }
svg { grid-area: plot; width: 100%; height: 100%; overflow: visible; shape-rendering: crispEdges }
line { stroke: var(--border); vector-effect: non-scaling-stroke }
.bar { fill: currentColor }
.slot { fill: transparent }
g:hover .slot { fill: var(--accent) }

.ticks, .times { display: flex; justify-content: space-between; font-size: .78rem; color: var(--muted-foreground) }
.ticks { grid-area: ticks; flex-direction: column; align-items: end; line-height: 0 }
.times { grid-area: times }
