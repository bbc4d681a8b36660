.cards {
  display: grid;
  grid-template-columns: repeat(auto-fill, minmax(min(100%, 27rem), 1fr));
  gap: 1.25rem;
}

/* Where the two buttons don't fit side by side, each fills its line. */
.row > :global(button) { flex-grow: 1 }
