form { flex: 1 1 12rem; display: grid; grid-template-columns: minmax(0, 13rem) auto 1fr; gap: 0.4rem }
.refusal { grid-column: 1 / -1 }
