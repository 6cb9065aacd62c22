.round-bar { display: flex; align-items: center; gap: 0.75rem }
.round-notice { flex: 1; max-width: none; margin-block: 0 }
select { flex: none; width: auto; font-weight: 600 }

@media print {
  select { display: none }
}
