.progress { display: grid; gap: 0.75rem }
.figures { display: flex; flex-wrap: wrap; gap: 0.5rem clamp(1.25rem, 6vw, 3.5rem); margin: 0 }
dt { color: var(--muted-foreground); font-size: 0.9rem }
dt::before {
  content: "";
  display: inline-block;
  box-sizing: border-box;
  width: 0.7rem;
  height: 0.9rem;
  margin-inline-end: 0.4rem;
  border: 2px solid var(--edge, var(--fill));
  background: var(--fill);
  vertical-align: -0.1rem;
}
dd { margin: 0; font: 600 2.2rem/1.15 var(--font-heading) }
dd small { display: inline; color: var(--muted-foreground); font-size: 1.1rem; font-weight: 400 }

.bar { display: flex; height: 0.8rem; overflow: hidden; border-radius: 0.4rem; background: var(--road) }
.bar span { background: var(--fill) }
.progress * { print-color-adjust: exact }

.delivered { --fill: var(--delivered) }
.claimed { --fill: var(--claimed) }
.missed { --fill: transparent; --edge: var(--missed) }
