.round-bar { display: flex; align-items: center; gap: 0.75rem }
.round-bar > .round-notice { flex: 1; margin: 0 }
.round-notice { max-width: none }
select { flex: none; width: auto; font-weight: 600 }

@media print {
  select { display: none }
}
