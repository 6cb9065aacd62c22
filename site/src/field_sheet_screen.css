.paper { display: grid; gap: 0.9rem; width: 100%; max-width: 52rem; margin-inline: auto; color: #1c1917; background: #fff }
.paper > * { max-width: none; margin: 0 }
.blanks { display: grid; grid-template-columns: 2fr 2fr 1fr; gap: 1rem }
.blanks span { padding-bottom: 1.6rem; border-bottom: 1px solid #57534e; font-size: 0.85rem }
table { display: table; width: 100%; table-layout: fixed; border-collapse: collapse }
th, td { padding: 0.4rem 0.6rem; border: 1px solid #78716c; color: inherit; font-weight: 600; white-space: normal; vertical-align: middle }
thead td { width: 31% }
tbody td { height: 4.2rem }
tr { background: none; break-inside: avoid }
.question th { background: #f5f0e8 }

@media screen {
  .paper { padding: clamp(0.75rem, 4vw, 2.5rem); border: 1px solid var(--border); box-shadow: 0 6px 24px #0001 }
}

@media screen and (max-width: 40rem) {
  table { font-size: 0.7rem }
  th, td { padding: 0.25rem }
  table :global(.symbol) { display: none }
  table :global(i) { font-size: inherit }
}

@media print {
  header { display: none }
}
