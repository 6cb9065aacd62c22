.setting-row { display: flex; flex: 1; flex-wrap: nowrap; align-items: center; gap: 0.25rem; min-width: 0; padding-block: 0.35rem }
.setting-row > :global(.setting-name) { flex: 1 }
.retired :global(.symbol) { color: var(--muted-foreground); background: var(--secondary) }
