ol { display: grid; grid-template-columns: repeat(auto-fit, minmax(min(100%, 16rem), 1fr)); gap: 1rem; margin: 0; padding: 0; list-style: none }
li { position: relative; display: grid; align-content: start; gap: 0.4rem; margin: 0; counter-increment: step }
li::before { content: counter(step); font: 700 2.2rem / 1 var(--font-heading); color: var(--primary-text) }
li.done::before { color: var(--leaf) }
a { font-size: 1.1rem; font-weight: 600; color: inherit }
a::after { content: ""; position: absolute; inset: 0 }
p { margin: 0 }
.badge { position: absolute; top: 1.25rem; right: 1.25rem }
