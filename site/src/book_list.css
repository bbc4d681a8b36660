.books {
  --row-background: var(--card);
  margin-inline: 0;
  padding-inline: 0.5rem;
  border: 1px solid var(--rule);
  border-radius: var(--radius);
  background: var(--card);
}

.title { font: 600 1.1rem var(--font-heading) }
.details { display: block; font-weight: 400 }
.unfinished { white-space: normal }
