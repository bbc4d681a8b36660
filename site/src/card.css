.entry {
  display: flex;
  flex-direction: column;
  gap: 0.8rem;
  min-width: 0;
  padding: 1rem clamp(0.7rem, 2vw, 1.2rem) 0.7rem;
  border: 1px solid var(--rule);
  border-radius: var(--radius);
  background: light-dark(#fffdf8, #211f1b);
  box-shadow: 0 2px 6px #3a2a0a14;
  overflow-wrap: anywhere;
}

header {
  display: flex;
  align-items: start;
  justify-content: space-between;
  gap: 0.75rem;
  padding-bottom: 0.6rem;
  border-bottom: 2px solid light-dark(#dfa19a, #7a423c);
}

h3 { font-size: 1.3rem }
h3, p { margin: 0 }
footer { align-items: start; margin-top: auto; padding-top: 0.7rem; border-top: 1px solid var(--rule) }
details { border: 0; padding: 0 }
summary { padding-block: 0.2rem; color: var(--primary-text) }

.offer { display: grid; gap: 0.75rem }
details .offer { padding-top: 0.8rem; border-top: 1px dashed var(--rule) }

.verdict { display: flex; align-items: center; justify-content: space-between; gap: 1rem }
.reason { display: block }

.approve { flex: none; border-color: transparent; background: var(--primary); color: var(--primary-foreground) }
.approve:hover { background: var(--primary-hover) }

.settled {
  flex: 1;
  display: grid;
  place-content: center;
  justify-items: center;
  gap: 1rem;
  min-height: 13rem;
  text-align: center;
}

.stamp {
  margin-bottom: 0.4rem;
  padding: 0.3rem 1.1rem;
  border: 5px double;
  border-radius: 8px;
  color: var(--success);
  font: 700 1.5rem var(--font-digits);
  letter-spacing: 0.15em;
  text-transform: uppercase;
  rotate: -5deg;
}

.stamp.aside { color: var(--muted-foreground); rotate: 3deg }

@media (prefers-reduced-motion: no-preference) {
  .stamp { animation: stamp 0.2s ease-in }
}

@keyframes stamp {
  from { scale: 1.6; opacity: 0 }
}
