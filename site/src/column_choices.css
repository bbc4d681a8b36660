.choices {
  display: grid;
  grid-template-columns: repeat(auto-fill, minmax(6rem, 1fr));
  gap: 0.5rem;
  align-items: end;
}

.caption { grid-column: 1 / -1; margin-bottom: -0.25rem }
label { min-width: 0; gap: 0.15rem }
select { width: 100%; min-width: 0 }

.name {
  display: -webkit-box;
  -webkit-box-orient: vertical;
  -webkit-line-clamp: 3;
  overflow: hidden;
  overflow-wrap: anywhere;
  font-size: 0.8rem;
  line-height: 1.2;
}

.ignored, .ignored select { color: var(--muted-foreground) }
.ignored select { border-style: dashed; background-color: transparent }
