.boxes {
  display: grid;
  grid-template-columns: repeat(auto-fit, minmax(min(100%, 24rem), 1fr));
  gap: 1.25rem;
  align-items: start;
}

.box {
  --code-min-height: 12.5rem;
  --code-max-height: 12.5rem;
  display: grid;
  grid-template-columns: minmax(0, 1fr);
  gap: 0.5rem;
}

h2 { font-size: 1.2rem }
