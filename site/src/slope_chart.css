.plot { position: relative; padding: 1.9rem 0 0.6rem }
.plot.has-compared { padding-bottom: 1.7rem } /* for a label under 0% */
.plot > svg { display: block; width: 100%; height: var(--chart-height, 8.5rem); overflow: visible }
.plot > p {
  position: absolute; inset: 2.1rem 0 0.8rem; display: grid; place-content: center; margin: 0; padding-inline: 1rem;
  text-align: center; font-size: 0.9rem; color: var(--muted-foreground); background: var(--card);
}

.grid { stroke: var(--border); stroke-dasharray: 2 3 }
.grid:first-of-type { stroke: var(--input); stroke-dasharray: none }
.axis { display: var(--axis-labels, none); font-size: 0.75rem; fill: var(--muted-foreground) }
.area { fill: var(--qolle); fill-opacity: 0.13 }
.main line { stroke: var(--foreground); stroke-width: 2.5 }
.main .steepest { stroke: var(--cochineal); stroke-width: 4 }
.main circle { r: 5.5px; fill: var(--foreground); stroke: var(--card); stroke-width: 2 }
.main text {
  text-anchor: middle; font-size: 1rem; font-weight: 700; fill: var(--foreground);
  stroke: var(--card); stroke-width: 4; stroke-linejoin: round; paint-order: stroke;
}
g.compared { stroke: var(--indigo); stroke-width: 1.75 }
.compared line { stroke-dasharray: 5 4 }
.compared circle { r: 3.5px; fill: var(--card) }
g.behind { stroke: var(--muted-foreground); stroke-opacity: 0.4; stroke-width: 1.25 }

.legend { display: flex; flex-wrap: wrap; gap: 0.3rem 1.25rem; margin: 0; padding: 0; list-style: none; font-size: 0.9rem; color: var(--muted-foreground) }
.legend li { display: flex; align-items: center; gap: 0.45rem; margin: 0 }
.key { width: 1.6rem; border-top: 2.5px solid var(--foreground) }
.key.steepest { border-top: 4px solid var(--cochineal) }
.key.compared { border-top: 2px dashed var(--indigo) }
.key.behind { border-top: 1.5px solid var(--input) }
