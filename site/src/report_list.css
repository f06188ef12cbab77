li { flex-wrap: wrap; padding-block: 1rem }
li > div { flex: 1 1 16rem }
p { margin: 0.15rem 0; overflow-wrap: anywhere }
.remark { font-style: italic }
.withdrawn :is(h3, .covered) { color: var(--muted-foreground); text-decoration: line-through }
