/* Neither a menu's items nor a table's cells wrap, and these are wider than a phone. */
.summary { display: flex; flex-wrap: wrap; gap: 0 0.9rem; white-space: normal; }
.title { width: 100%; }
small { color: var(--muted-foreground); font-size: 0.8rem; font-weight: 400; }
