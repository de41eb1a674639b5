@import "stet/look";

@palette { color: #b4491a; gray: warm }

:root {
  --font-heading: "Iowan Old Style", "Palatino Linotype", Palatino, Charter, "Liberation Serif", serif;
  --sand: light-dark(#f7efe2, #17141b);
  --paper: light-dark(#fffdf8, #221e27);
  --rule: light-dark(#e4d8c4, #3a3441);
  --salt: light-dark(#b95800, #ffa94d);
  --salt-line: light-dark(#e07410, #ffa94d);
  --water: light-dark(#2748c4, #8fa9ff);
  --reheat: light-dark(#a3249b, #f394ea);
  --good: light-dark(#0f7350, #5cd6a4);
  --caution: light-dark(#835700, #f2c94c);
  --bad: light-dark(#c01a3e, #ff8098);
}

html, body { background: var(--sand); font-variant-numeric: lining-nums tabular-nums; }
p, dl, dd, ul { margin: 0; }

.tone-salt { --tone: var(--salt); }
.tone-water { --tone: var(--water); }
.tone-preheater { --tone: light-dark(#2a9db5, #5cc8de); }
.tone-boiler { --tone: var(--water); }
.tone-both_branches, .tone-superheater { --tone: light-dark(#9a5fd0, #cda0f5); }
.tone-reheater { --tone: var(--reheat); }
.tone-plain { --tone: var(--foreground); }

.page { max-width: 96rem; margin: 0 auto; padding: 1rem 1.5rem 3rem; }
.panel { --background: var(--paper); min-width: 0; padding: 1rem; border: 1px solid var(--rule); border-radius: 0.9rem; background: var(--paper); }

.masthead { display: flex; flex-wrap: wrap; gap: 0.6rem 2rem; align-items: center; justify-content: space-between; margin-bottom: 1rem; }
.masthead h1 { font-size: 2rem; line-height: 1.1; }
.toolbar { display: flex; flex-wrap: wrap; }
h2 { font: 600 1.3rem/1.3 var(--font-heading); }

.bench {
  display: grid;
  grid-template: "inputs chart results" / 16.75rem minmax(0, 1fr) 19.5rem;
  gap: 1rem;
}
.results { grid-area: results; display: grid; grid-template-rows: auto auto auto 1fr; gap: 0.9rem; }

.chapter { margin-top: 2rem; }
.chapter > header { display: flex; flex-wrap: wrap; gap: 0.6rem 2rem; align-items: end; justify-content: space-between; margin-bottom: 0.75rem; }
.chapter > header button { border: 1px solid var(--rule); background: var(--paper); }

@media (max-width: 75rem) {
  .bench { grid-template: "chart results" "inputs inputs" / minmax(0, 1fr) 19.5rem; }
}

@media (max-width: 54rem) {
  .page { padding-inline: 0.75rem; }
  .bench { grid-template: "chart" "results" "inputs" / minmax(0, 1fr); }
}
