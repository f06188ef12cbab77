.route { display: flex; flex-wrap: wrap; align-items: end; gap: 0.75rem }
.end-number { flex: 1 1 7rem }
.exceptions { flex: 3 1 14rem }
@media (width < 36rem) {
  .segmented { flex: 1 1 100% }
  .segmented button { flex: 1 }
}

/* Here a door's color says whether it's in this report, and not how it stands in the round. */
.door.choice { --edge: var(--muted-foreground); color: var(--foreground); cursor: pointer }
.door.choice[aria-pressed=true] { --edge: var(--delivered); background: var(--delivered); color: var(--on-delivered) }
.door.choice.skipped { --edge: var(--missed); color: var(--missed); text-decoration: line-through }
.door.choice:disabled { opacity: 0.35; cursor: default }
