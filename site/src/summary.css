/* Neither a menu's items nor a table's cells wrap, and these are wider than a phone. */
.summary { display: flex; flex-wrap: wrap; gap: 0 0.9rem; max-width: 26rem; padding-block: 0.3rem; white-space: normal; text-wrap: pretty; }
.title { width: 100%; }
small { color: var(--muted-foreground); font-size: 0.8rem; font-weight: 400; }
.mark { display: flex; align-items: center; gap: 0.25rem; color: var(--caution); font-weight: 600; }
.reheat { color: var(--reheat); font-weight: 600; }
