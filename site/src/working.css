.working { display: flex; flex-wrap: wrap; gap: 1rem 2rem; }
.working div { display: block; flex: auto; }
dt { color: var(--tone); font-weight: 600; }
