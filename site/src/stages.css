.stages {
  display: grid;
  grid-template-columns: repeat(4, auto);
  gap: 1rem;
  margin: 0;
  padding: 0.8rem 0;
  border-block: 1px solid var(--rule);
  list-style: none;
  counter-reset: stage;
}

li {
  display: grid;
  grid-template-columns: auto 1fr;
  align-content: start;
  column-gap: 0.7rem;
  line-height: 1.3;
}

li::before {
  counter-increment: stage;
  content: counter(stage);
  grid-row: span 2;
  display: grid;
  place-items: center;
  width: 2.2rem;
  height: 2.2rem;
  border: 1.5px solid;
  border-radius: 50%;
  color: var(--primary-text);
  font: 1.15rem var(--font-heading);
}

.outcome { color: var(--muted-foreground); font-size: 0.875rem }

@media (max-width: 48rem) {
  .stages { grid-template-columns: 1fr 1fr }
}
