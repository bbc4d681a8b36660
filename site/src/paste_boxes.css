.boxes {
  display: grid;
  grid-template-columns: repeat(auto-fit, minmax(min(100%, 24rem), 1fr));
  gap: 1.25rem;
  align-items: start;
}

.box {
  --code-min-height: 12.5rem;
  --code-max-height: 12.5rem;
  display: grid;
  grid-template-columns: minmax(0, 1fr);
  gap: 0.5rem;
}

.keys { height: 0; margin-top: -0.45rem; font-size: 0.75rem; text-align: end; visibility: hidden }
.box:has(:global(textarea:focus)) .keys { visibility: visible }
.keys:not(:last-child) { height: auto }

h2 { font-size: 1.2rem }
