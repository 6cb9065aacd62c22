.symbols { display: grid; grid-template-columns: repeat(6, 1fr); gap: 0.4rem }
.symbols label {
  position: relative; display: flex; align-items: center; justify-content: center; height: 2.9rem; padding: 0;
  border: 1px solid var(--border); border-radius: var(--radius); font-size: 1.25rem;
}
.symbols input { position: absolute; inset: 0; width: 100%; height: 100%; margin: 0; opacity: 0; cursor: pointer }
.symbols label:has(:checked) { color: var(--primary-text); border-color: currentColor; background: var(--selected) }
.symbols label:has(:focus-visible) { outline: 2px solid var(--ring); outline-offset: 1px }
