@import "stet/look";

/* Bottle green and brick on cream paper. The build works out the other colors from this one. */
@palette { color: #2f5d46; gray: warm }

:root {
  --font-size: 16px;
  --font-heading: "Iowan Old Style", "Palatino Linotype", Palatino, Georgia, "Liberation Serif", serif;
  --background: light-dark(#fbf8f1, #1a1916);
  --delivered: light-dark(#2f5d46, #7fb89a);
  --on-delivered: light-dark(#fff, #12211a);
  --claimed: light-dark(#edc362, #d9ad4a);
  --on-claimed: #3a2a00;
  --missed: light-dark(#a83a24, #f09480);
  --road: light-dark(#e9e2d2, #35322b);
}

h1 { font-size: 2.1rem }
h2 { font-size: 1.4rem }
h3 { font-size: 1.2rem }
h1, h2, h3, .brand { font-family: var(--font-heading); overflow-wrap: anywhere }
.brand { font-size: 1.25rem }

.with-aside { display: grid; gap: 2rem; grid-template-columns: minmax(0, 1fr); align-items: start }
@media (width > 56rem) { .with-aside { grid-template-columns: minmax(0, 1fr) 20rem } }

/* A front door with its number on it. Its fill and its edge both say how it stands. */
.door {
  position: relative;
  display: inline-grid;
  justify-content: center;
  align-content: start;
  flex: none;
  box-sizing: border-box;
  min-width: 2.3rem;
  height: 3.1rem;
  padding: 0.55rem 0.2rem 0;
  border: 2px solid var(--missed);
  border-radius: 1.15rem 1.15rem 2px 2px;
  background: var(--card);
  color: var(--missed);
  font-size: 0.85rem;
  font-weight: 700;
  line-height: 1.2;
  print-color-adjust: exact;
}
.door::after {
  content: "";
  position: absolute;
  inset: auto 28% 0.65rem;
  height: 3px;
  border-radius: 1px;
  background: currentColor;
  opacity: 0.5;
}
.door.delivered { border-color: var(--delivered); background: var(--delivered); color: var(--on-delivered) }
.door.claimed { border: 2px dashed #8a6410; background: var(--claimed); color: var(--on-claimed) }

.stretches {
  display: grid;
  grid-template-columns: repeat(auto-fill, minmax(min(100%, 22rem), 1fr));
  gap: 1rem;
  margin: 0;
  padding: 0;
  list-style: none;
}
.stretch { display: flex; flex-direction: column; gap: 0.75rem; margin: 0; padding: 1rem }
.stretch.mine { border: 2px solid var(--claimed) }
.stretch .doors { display: flex; flex-wrap: wrap; gap: 0.2rem; padding-bottom: 2px; border-bottom: 0.4rem solid var(--road) }
.stretch footer { display: flex; flex-wrap: wrap; align-items: center; gap: 0.4rem; margin-top: auto }

.porch { display: grid; gap: 1.5rem; max-width: 26rem; margin: 9vh auto 2rem; padding-inline: 1rem }
.porch hgroup { text-align: center }
.terrace { display: flex; justify-content: center; gap: 0.6rem; border-bottom: 0.5rem solid var(--road); zoom: 1.35 }

.sign-in { width: 100%; margin-inline: auto }
.signed-out { visibility: hidden }
.sign-in-again { width: 26rem; border: 0; background: none; box-shadow: none }
.sign-in-again[open] { display: grid; gap: 1rem }
.sign-in-again > .row { order: -1 }
.sign-in-again::backdrop { background: var(--background) }

@media print {
  .street { break-inside: avoid }
  .button { display: none }
}
