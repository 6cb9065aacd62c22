.occasion { display: grid; grid-template-columns: 1fr 11rem; gap: 1rem }
.sheet { border: 1px solid var(--border); border-radius: var(--radius); background: var(--card) }
.sheet h2 { margin: 0; font: 600 1rem var(--font-sans) }
.sheet hgroup { margin: 0; padding: 1rem 1rem 0.75rem }
.sheet hgroup p { margin-top: 0.15rem; font-size: 0.9rem }
.line { display: grid; grid-template-columns: 1fr repeat(3, 8rem); align-items: center; gap: 0.4rem 0.75rem; padding: 0.6rem 1rem; border-top: 1px solid var(--border) }
.generations { position: sticky; top: 3.4rem; z-index: 1; border: 0; border-radius: var(--radius) var(--radius) 0 0; background: var(--card) }
.asked { padding-block: 0.9rem; background: var(--secondary) }

.count { align-self: start; min-width: 0; padding-top: 0.15rem }
.count .input { position: relative; display: flex; overflow: hidden }
.count input { min-width: 0; font-variant-numeric: tabular-nums }
.out-of { flex: none; color: var(--muted-foreground); font-size: 0.85rem }
.bar { position: absolute; bottom: 0; left: 0; height: 3px; margin: 0; background: var(--leaf) }
.too-many .input { border-color: var(--destructive); background: var(--destructive-soft) }

@media (max-width: 44rem) {
  .occasion { grid-template-columns: 1fr }
  .line { grid-template-columns: repeat(3, 1fr); align-items: start; column-gap: 0.5rem; padding-inline: 0.75rem }
  .line > :first-child { grid-column: 1 / -1 }
  .generations { font-size: 0.9rem }
  .generations > span { display: none }
}
