/* The heights leave room for the longest wording, so that nothing jumps during a drag. */
.verdict {
  --tone: var(--good);
  min-height: 5.75rem;
  padding: 0.7rem 0.85rem;
  border-radius: 0.6rem;
  background: color-mix(in srgb, var(--tone) 12%, var(--paper));
  font-size: 0.85rem;
}
.verdict.rejected { --tone: var(--bad); }
.verdict h2 { display: flex; align-items: center; gap: 0.45rem; margin-bottom: 0.2rem; color: var(--tone); }

.caution {
  display: grid;
  gap: 0.3rem;
  margin-top: 0.5rem;
  padding: 0.6rem 0.85rem 0.7rem;
  border: 1px solid var(--caution);
  border-radius: 0.6rem;
  background: color-mix(in srgb, var(--caution) 10%, var(--paper));
  font-size: 0.85rem;
}
.caution h3 { display: flex; align-items: center; gap: 0.45rem; margin: 0; color: var(--caution); font-size: 1.05rem; }
.caution button { border: 1px solid var(--rule); background: var(--paper); }

.figures { display: grid; grid-template-columns: 1fr 1fr; gap: 0.8rem 0.5rem; }
.figures div { display: block; min-width: 0; }
dt, .note { color: var(--muted-foreground); font-size: 0.78rem; }
dt { font-weight: 600; }
.value { font: 600 1.55rem/1.2 var(--font-heading); overflow-wrap: anywhere; }
.void .value { color: var(--muted-foreground); font-style: italic; font-weight: 400; }

.advice { display: grid; gap: 0.4rem; align-content: start; }
.advice p { min-height: 2lh; font-size: 0.85rem; }
