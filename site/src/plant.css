.clock { display: flex; flex: 0 1 28rem; min-width: 0; gap: 0.75rem; align-items: center; }
.clock :global(button) { flex: 0 0 9rem; }
.clock input { flex: 1; width: 6rem; min-width: 0; }
time { font: 600 1.35rem var(--font-heading); }

.scene { overflow-x: auto; border-radius: 0.9rem; background: #251a26; }
svg { display: block; width: 100%; min-width: 54rem; }
