.pooled-and-each { display: grid; grid-template-columns: 19rem minmax(0, 1fr); align-items: start; gap: 1rem 2rem }

@media (max-width: 62rem) {
  .pooled-and-each { grid-template-columns: minmax(0, 1fr) }
}
