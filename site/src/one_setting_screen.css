h1 { margin-top: 0 }
h1 :global(.symbol) { width: 3.4rem; height: 3.4rem }
h1 :global(i) { font-size: 1rem; letter-spacing: 0 }
.large { --chart-height: min(17rem, 55vw); --axis-labels: inline }
button[aria-pressed] { font-weight: 600 }
button[aria-pressed=true] { color: var(--indigo); background: none; text-decoration: underline dashed }
hgroup { margin-top: 1rem }
