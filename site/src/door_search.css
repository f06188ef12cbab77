.find { flex: 1 1 14rem; max-width: 24rem }
@media (width <= 48rem) { .find { max-width: none } }
@media print { .find.idle { display: none } }

.found li { flex-wrap: wrap; gap: 0.25rem 1rem; overflow-wrap: anywhere }
.found li > div { flex: 1 1 12rem }
.standing { flex: 0 1 auto; white-space: normal }
