/* The plots wrap as words do, so on a phone the road carries on in the next row. */
.plan { display: grid; grid-template-columns: repeat(auto-fill, minmax(2.9rem, 1fr)); margin-bottom: -1.25rem }

/* A long name makes its door taller, so the plots in a row share their heights, and the road stays level. */
.plot { display: grid; grid-row: span 3; grid-template-rows: subgrid; justify-items: center }
.plot.broad { grid-column: span 2 }
.plot.broadest { grid-column: span 3 }
.above, .below { display: flex; min-height: 3.6rem }
.broad :is(.above, .below) { margin-inline: 0.3rem }
.above { align-items: end }
.below { align-items: start; margin-bottom: 1.25rem }
.one-sided .below { min-height: 0 }
.road {
  justify-self: stretch;
  height: 1.1rem;
  margin-block: 2px;
  background: linear-gradient(var(--card) 0 0) center / 50% 2px no-repeat, var(--road);
  print-color-adjust: exact;
}

.unplaced { display: flex; flex-wrap: wrap; align-items: end; gap: 0.4rem 0.75rem }
.unplaced small { flex-basis: 100% }

.notes { display: grid; gap: 0.15rem; margin: 0; padding: 0; list-style: none; color: var(--muted-foreground); font-size: 0.9rem; overflow-wrap: anywhere }
.notes strong { color: var(--foreground) }
