@import "stet/look";

/* The colors are a weaver's dyes: cochineal, indigo and q'olle yellow. */
@palette { color: #a8243f; gray: warm }

:root {
  --font-heading: "Iowan Old Style", "Palatino Linotype", Palatino, Georgia, "Liberation Serif", serif;
  --font-size: 15px;
  --background: light-dark(#fbf8f3, #171413);
  --cochineal: light-dark(#b3203f, #ff7d92);
  --indigo: light-dark(#2a62a8, #86b7f5);
  --leaf: light-dark(#2c7050, #7bcfa3);
  --qolle: #e5a32b;
  --woven-band: repeating-linear-gradient(90deg,
    #a8243f 0 44px, var(--qolle) 0 50px, #23406e 0 72px, #f3ead8 0 76px, #2c7050 0 88px,
    #f3ead8 0 92px, #23406e 0 114px, var(--qolle) 0 120px);
}

h1 { font-size: 2rem; letter-spacing: -0.01em }
h2 { font-family: var(--font-heading); font-size: 1.45rem }
hgroup > p { max-width: 46rem }
.columns { align-items: start }

@media screen {
  .shell > header { border-top: 5px solid; border-image: var(--woven-band) 5 0 0 }
}

.brand { font-family: var(--font-heading); font-size: 1.1rem; line-height: 1.05 }
.my-name { max-width: 9rem; overflow: hidden; text-overflow: ellipsis }

/* The bar gives up words as it narrows, until its links move to the foot of a phone. */
@media (max-width: 78rem) {
  .my-name { display: none }
}

@media (48rem < width <= 68rem) {
  .brand span, .shell > header nav svg { display: none }
}

svg.logo { width: 1.9rem; height: 1.9rem; flex: none; padding: 0; background: none }
.logo rect { fill: #a8243f }
.logo polyline { fill: none; stroke: #fff; stroke-width: 2 }
.logo circle { fill: #fff }
.logo circle:last-child { fill: var(--qolle) }

.refusal { justify-items: center; padding-top: 18vh; text-align: center }
.refusal h1 { font-size: 1.5rem }

/* Signing in */
.welcome { display: grid; grid-template-columns: 1.15fr 1fr; min-height: 100dvh }
.welcome-story {
  position: relative; display: grid; align-content: center; gap: 1.25rem;
  padding: 3rem clamp(1.5rem, 6vw, 6rem) 12rem; color: #fff8ee; background: #7c1a30;
  border-top: 10px solid; border-image: var(--woven-band) 10 0 0;
}
.welcome-story .logo { width: 3.5rem; height: 3.5rem }
.welcome-story h1 { font-size: clamp(2rem, 4.4vw, 3.6rem); line-height: 1.05; color: inherit }
.welcome-story p { max-width: 30rem; font-size: 1.15rem }
.hills { position: absolute; bottom: 0; left: 0; width: 100%; height: 11rem; fill: #2a0811; fill-opacity: 0.28 }
.welcome-language { position: absolute; top: 1.5rem; right: 1rem; border-radius: var(--radius); background: var(--background) }
.welcome-form { place-self: center; width: min(100%, 26rem); padding: 2rem 1.5rem }

@media (max-width: 48rem) {
  .welcome { grid-template: auto 1fr / 1fr }
  .welcome-story { padding-block: 2rem 4.5rem; gap: 0.75rem }
  .welcome-story p { font-size: 1rem }
  .hills { height: 4rem }
  .welcome-form { align-self: start }
}

.signed-out { visibility: hidden }
.sign-in-again { width: 26rem; border: 0; background: none; box-shadow: none }
.sign-in-again[open] { display: grid; gap: 1rem }
.sign-in-again::backdrop { background: var(--background) }

/* A setting's picture and names, wherever it appears */
.setting-name { display: flex; align-items: center; gap: 0.7rem; min-width: 0; overflow-wrap: anywhere }
.setting-name i { display: block; font: italic 0.85rem var(--font-sans); color: var(--muted-foreground) }
.setting-name b { font-weight: 600 }
.symbol {
  display: grid; place-items: center; flex: none; width: 2.3rem; height: 2.3rem; border-radius: 50%;
  color: light-dark(#7a4a06, #f3c877); background: color-mix(in srgb, var(--qolle) 20%, transparent);
}
.symbol svg { width: 55%; height: 55% }

.person { display: flex; align-items: center; gap: 0.7rem }
.below { display: block }
.row-link { font-weight: 600; color: var(--primary-text) }

.back { display: inline-flex; align-items: center; gap: 0.35rem; width: fit-content; text-decoration: none }
.with-aside { display: grid; grid-template-columns: minmax(0, 1fr) 19rem; align-items: start; gap: 2rem }

@media (max-width: 62rem) {
  .with-aside { grid-template-columns: minmax(0, 1fr) }
}

/* A grid of slopes */
.slopes { display: grid; grid-template-columns: repeat(auto-fill, minmax(min(100%, 18.5rem), 1fr)); gap: 1rem }
.slope-card { position: relative; display: flex; flex-direction: column; gap: 0.35rem; padding: 1rem; break-inside: avoid }
.slope-card > * { margin: 0 }
.slope-card h3 { display: flex; align-items: start; justify-content: space-between; gap: 0.5rem; font-size: 1.05rem }
.slope-card h3 a { min-width: 0; color: inherit; text-decoration: none }
.slope-card h3 a::after { content: ""; position: absolute; inset: 0; z-index: 1 }
.slope-card:has(h3 a:hover) { border-color: var(--input) }
.slope-card .chart { margin-bottom: auto }
.slope-card footer > :first-child { width: 100% }
.slope-card footer {
  display: flex; flex-wrap: wrap; align-items: center; justify-content: space-between; gap: 0 0.75rem;
  margin-top: 0.4rem; padding-top: 0.6rem; border-top: 1px solid var(--border); font-size: 0.85rem;
}
.by-generation { display: grid; grid-template-columns: repeat(3, 1fr); text-align: center; font-size: 0.85rem }
.compared-figures {
  margin-top: 0.35rem; padding-block: 0.2rem; border-radius: var(--radius); text-align: center;
  color: var(--indigo); background: color-mix(in srgb, var(--indigo) 8%, transparent);
}
.compared-shares { font-weight: 600 }
.status { white-space: normal }

@media print {
  :root { --background: #fff }
  .shell > header, main > header :is(button, .button), .back { display: none }
}
