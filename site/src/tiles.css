.tiles { display: flex; gap: 3px }
.legend, .column { display: grid; grid-auto-rows: 2.2rem; gap: 3px }
.legend { flex: 0 0 2.8rem; align-items: center; color: var(--muted-foreground); font-size: 0.8rem }
.column { flex: 0 1 2rem; min-width: 0 }

.tile {
  display: grid;
  place-items: center;
  border: 1px solid transparent;
  border-radius: 4px;
  background: light-dark(#f1eadb, #312d26);
  font: 1.05rem var(--font-digits);
}

.changed .was { border: 1px dashed; background: var(--destructive-soft); color: var(--destructive) }
.changed .now { border: 1px solid; background: var(--success-soft); color: var(--success); font-weight: 700 }
