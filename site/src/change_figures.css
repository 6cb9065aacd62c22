h4, .community { display: flex; flex-wrap: wrap; align-items: center; gap: 0.2rem 0.6rem; overflow-wrap: anywhere }
h4 { justify-content: space-between; margin: 0.4rem 0 0; font-size: 0.95rem }
.later-figures, .change-figures { margin-top: 0.35rem; text-align: center }
.change-figures { padding-top: 0.35rem; border-top: 1px solid var(--border) }
.change-figures .points { font-size: 1.2rem }
.gain { color: var(--leaf) }
.loss { color: var(--cochineal) }
.change-cell { font-size: 0.85rem; white-space: normal }
.change-cell .points { font-size: 1.05rem }
.change-cell span { display: inline-block }

@media (max-width: 40rem) {
  .change-cell small span { display: block }
}
