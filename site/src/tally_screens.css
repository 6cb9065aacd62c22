.tally { width: 100%; max-width: 50rem; margin-inline: auto }
form { max-width: none }
fieldset { min-width: 0; padding: 0; border: 0 }
.remove { margin-inline-end: auto; color: var(--destructive) }
