.findings { display: grid; grid-template-columns: 1fr 1fr; gap: 0.5rem 1rem }
.findings > small { grid-column: 1 / -1 }
h2 :global(.badge) { margin-inline-start: auto }
.strongest { background: #245c43 }
.drop { background: #8f1d36 }
.neutral { background: #57534e }
.finding { padding: 1.1rem 1.4rem 1.2rem; border-radius: var(--radius); color: #fff8ee; print-color-adjust: exact }
.finding > * { margin: 0 }
.finding h2 { display: flex; align-items: center; gap: 0.45rem; font: 600 0.95rem var(--font-sans); color: inherit }
.headline {
  display: flex; flex-wrap: wrap; align-items: baseline; justify-content: space-between; gap: 0 1rem;
  margin-block: 0.3rem 0.2rem; font: 1.9rem / 1.2 var(--font-heading); overflow-wrap: anywhere;
}
.headline span { color: #fbd98f }

.marks { display: flex; flex: none; gap: 0.25rem }
.mark { display: grid; place-items: center; width: 1.7rem; height: 1.7rem; border-radius: var(--radius); color: #fff8ee; font-size: 0.95rem; print-color-adjust: exact }

@media (max-width: 44rem) {
  .findings { grid-template-columns: 1fr }
}
