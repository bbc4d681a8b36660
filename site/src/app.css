.masthead, main, footer { padding-inline: max(1rem, (100% - 70rem) / 2) }

.masthead {
  display: flex;
  flex-wrap: wrap;
  align-items: center;
  justify-content: space-between;
  gap: 1rem 2rem;
  padding-block: 1.5rem;
  border-bottom: 4px double var(--gilt);
  background: var(--cloth);
  color: var(--cream);
}

h1 { font-size: clamp(1.9rem, 5vw, 2.5rem); font-weight: 500; color: inherit }

.masthead p { max-width: 38rem; margin-top: 0.4rem; color: #d5e2d9; font-size: 1rem }
.masthead code { border: 0; background: #0004; color: var(--gilt) }

.gilt { background: var(--gilt); color: var(--cloth) }
.quiet { border: 1px solid #fff5; background: none; color: inherit }
.gilt:hover, .quiet:hover { background: var(--cream); color: var(--cloth) }
.masthead button { outline-color: var(--cream) }

main {
  display: grid;
  grid-template-columns: minmax(0, 1fr);
  gap: 1.25rem;
  padding-block: 1.25rem 3rem;
}

footer { padding-block: 1.25rem; border-top: 1px solid var(--rule); font-size: 0.875rem }
