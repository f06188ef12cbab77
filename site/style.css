@import "stet/look";

/* Bottle green and brick on cream paper. The build works out the other colors from this one. */
@palette { color: #2f5d46; gray: warm }

:root {
  --font-size: 16px;
  --font-heading: "Iowan Old Style", "Palatino Linotype", Palatino, Georgia, "Liberation Serif", serif;
  --background: light-dark(#fbf8f1, #1a1916);
  --delivered: light-dark(#2f5d46, #7fb89a);
  --on-delivered: light-dark(#fff, #12211a);
  --claimed: light-dark(#edc362, #d9ad4a);
  --on-claimed: #3a2a00;
  --missed: light-dark(#a83a24, #f09480);
  --road: light-dark(#e9e2d2, #35322b);
}

h1 { font-size: 2.1rem }
h2 { font-size: 1.4rem }
h3 { font-size: 1.2rem }
h1, h2, h3, .brand { font-family: var(--font-heading); overflow-wrap: anywhere }
.brand { font-size: 1.25rem }
.card { align-content: start }
dialog { text-align: start }
.empty .row { justify-content: center; margin-top: 0.75rem }

/* Up to this width, the look puts the navigation at the bottom. */
@media (width <= 48rem) {
  :root { --above-nav: calc(4.5rem + env(safe-area-inset-bottom)) }
  .toasts { --toasts-inset: auto 1rem var(--above-nav) auto }
  #notices { bottom: var(--above-nav) }
}

.with-aside { display: grid; gap: 2rem; grid-template-columns: minmax(0, 1fr); align-items: start }
@media (width > 56rem) { .with-aside { grid-template-columns: minmax(0, 1fr) 20rem } }

/* A front door under a gable, with its number, its letterbox and its knob. */
.door {
  --edge: var(--missed);
  position: relative;
  display: inline-grid;
  justify-content: center;
  align-content: start;
  flex: none;
  box-sizing: border-box;
  min-width: 2.1rem;
  height: 2.9rem;
  margin-top: 0.7rem;
  padding: 0.25rem 0.1rem 0;
  border: 2px solid var(--edge);
  border-radius: 1px;
  background: var(--card);
  color: var(--missed);
  font-size: 0.85rem;
  font-weight: 700;
  line-height: 1.2;
  print-color-adjust: exact;
}
.door::before {
  content: "";
  position: absolute;
  inset: auto -5px calc(100% + 3px);
  height: 0.62rem;
  background: var(--edge);
  clip-path: polygon(50% 0, 100% 100%, 0 100%);
}
.door::after {
  content: "";
  position: absolute;
  inset: 1.35rem 0.15rem 0.4rem;
  background:
    radial-gradient(circle, currentColor 2px, transparent 2.5px) right top / 5px 5px no-repeat,
    linear-gradient(currentColor 0 0) center bottom / 50% 2px no-repeat;
  opacity: 0.65;
}
/* A label or a name wraps, and is never cut short. */
.door.named { flex: 0 1 auto; max-width: 9rem; height: auto; min-height: 2.9rem; padding: 0.25rem 0.25rem 1.3rem; font-size: 0.8rem; text-align: center; white-space: normal; overflow-wrap: anywhere }
.door.named::after { top: auto; height: 0.9rem }
.door.delivered { --edge: var(--delivered); background: var(--delivered); color: var(--on-delivered) }
.door.claimed { --edge: #a67c1c; background: var(--claimed); color: var(--on-claimed) }

.streets { display: grid; grid-template-columns: repeat(auto-fill, minmax(min(100%, 30rem), 1fr)); gap: 1rem }
.street { margin: 0 }
.street > p { margin: 0; overflow-wrap: anywhere }

.stretches {
  display: grid;
  grid-template-columns: repeat(auto-fill, minmax(min(100%, 22rem), 1fr));
  gap: 1rem;
  margin: 0;
  padding: 0;
  list-style: none;
}
.stretch { display: flex; flex-direction: column; gap: 0.75rem; margin: 0; padding: 1rem }
.stretch.mine { border: 2px solid var(--claimed) }
.stretch .doors { display: flex; flex-wrap: wrap; align-items: end; gap: 0.4rem; padding-bottom: 1px; border-bottom: 0.4rem solid var(--road) }
.stretch footer { display: flex; flex-wrap: wrap; align-items: center; justify-content: start; gap: 0.3rem; margin-top: auto }
.stretch.mine footer > * { padding-inline: 0.65rem }

.porch { display: grid; gap: 1.5rem; max-width: 26rem; margin: 9vh auto 2rem; padding-inline: 1rem }
.porch hgroup { text-align: center }
.terrace { display: flex; justify-content: center; gap: 0.6rem; border-bottom: 0.5rem solid var(--road); zoom: 1.35 }

.sign-in { width: 100%; margin-inline: auto }
.signed-out { visibility: hidden }
.sign-in-again { width: 26rem; border: 0; background: none; box-shadow: none }
.sign-in-again[open] { display: grid; gap: 1rem }
.sign-in-again > .row { order: -1 }
.sign-in-again::backdrop { background: var(--background) }

@media print {
  .street { break-inside: avoid }
  .button { display: none }
}
