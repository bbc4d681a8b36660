aside {
  padding: 0.8rem 1rem;
  border: 1px solid var(--rule);
  border-radius: var(--radius);
  background: var(--warning-soft);
}

h3 { font-size: 1.15rem }
h3, p, ul { margin: 0 }
ul { padding: 0; list-style: none }
li { display: flex; flex-wrap: wrap; align-items: center; gap: 0.5rem 1rem; padding-top: 0.4rem }
.lead { flex: 1 1 20rem }
button { border: 1px solid var(--rule); background: var(--card) }
