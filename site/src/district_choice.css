.district-choice { display: flex; align-items: center; gap: 0.5rem; width: fit-content; max-width: 100%; font-size: 0.9rem; color: var(--muted-foreground) }
select { width: auto; min-width: 0; font-weight: 600 }

@media print {
  .district-choice { display: none }
}
