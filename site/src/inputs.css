.inputs {
  grid-area: inputs;
  display: grid;
  grid-template-columns: repeat(auto-fit, minmax(16rem, 1fr));
  gap: 1rem 2rem;
  align-content: start;
}
.group { display: grid; gap: 0.3rem; align-content: start; }
h2 { padding-bottom: 0.15rem; border-bottom: 1px solid var(--rule); color: var(--tone); font-size: 1.1rem; }

.switch { display: flex; align-items: center; gap: 0.5rem; width: fit-content; color: inherit; font: inherit; }

.field {
  display: grid;
  grid-template-columns: 1fr 4.6rem 2.9rem;
  gap: 0.35rem;
  align-items: center;
  font-size: 0.83rem;
  font-weight: 400;
}
.field > * { grid-area: auto; }
.field :is(input, select) { width: 100%; min-width: 0; min-height: 1.9rem; height: auto; padding: 0 0.45rem; background-color: var(--paper); }
.field input { text-align: right; }
.field > select { grid-column: span 2; align-items: center; }
.unit { color: var(--muted-foreground); font-size: 0.75rem; }
.refusal { color: var(--bad); font-size: 0.8rem; }

/* The mark lies inside its field, so that the fields below don't move under the pointer. */
.doubted { position: relative; }
.doubted input { border: 1px dashed var(--caution); background-color: color-mix(in srgb, var(--caution) 10%, var(--paper)); }
.field > .doubt { position: absolute; grid-area: 1 / 2; display: flex; margin-left: 0.25rem; align-self: center; color: var(--caution); }
