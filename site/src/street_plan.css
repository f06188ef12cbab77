/* The plots wrap as words do, so on a phone the road carries on in the next row. */
.plan { display: grid; grid-template-columns: repeat(auto-fill, minmax(2.9rem, 1fr)); row-gap: 1.25rem }
.plot { display: grid; grid-template-rows: 3.6rem 1.1rem 3.6rem; gap: 2px; justify-items: center }
.one-sided .plot { grid-template-rows: 3.6rem 1.1rem 0 }
.above, .below { display: flex }
.road {
  justify-self: stretch;
  background: linear-gradient(var(--card) 0 0) center / 50% 2px no-repeat, var(--road);
  print-color-adjust: exact;
}

.notes { display: grid; gap: 0.15rem; margin: 0; padding: 0; list-style: none; color: var(--muted-foreground); font-size: 0.9rem }
.notes strong { color: var(--foreground) }
