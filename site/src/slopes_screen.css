.toolbar { display: flex; flex-wrap: wrap; align-items: center; justify-content: space-between; gap: 0.75rem 1.5rem }
.toolbar .row { gap: 0.5rem 1rem }
label { display: flex; align-items: center; gap: 0.5rem; font-size: 0.9rem; white-space: nowrap; color: var(--muted-foreground) }
select { width: auto; max-width: 13rem }

@media (max-width: 40rem) {
  .toolbar .row { display: grid; grid-template-columns: 1fr 1fr; order: -1; width: 100% }
  label { display: grid; gap: 0.15rem }
  select { width: 100%; max-width: none }
}

@media print {
  .toolbar .row { display: none }
}
