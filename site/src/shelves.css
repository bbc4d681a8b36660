.shelves :global([role=tablist]) {
  display: grid;
  grid-template-columns: repeat(3, minmax(0, 1fr));
  gap: clamp(0.4rem, 2vw, 1.25rem);
  border: 0;
  box-shadow: none;
  overflow: visible;
}

.shelves :global([role=tab]) {
  display: block;
  height: auto;
  padding: 0;
  border: 0;
  background: none;
  box-shadow: none;
}

.shelves :global([role=tab])::after { content: none }
.shelves :global([role=tabpanel]) { min-height: 20rem; padding-top: 1.5rem }

.shelf { display: grid; grid-template-columns: minmax(0, 1fr) }
.doubtful { --tone: #8a4b0c }
.borrow { --tone: #1f5c48 }
.request { --tone: #33507e }

.spines {
  display: flex;
  align-items: end;
  justify-content: center;
  gap: 2px;
  height: 7rem;
  padding-inline: 0.5rem;
  border-bottom: 7px solid #9a7247;
  overflow: hidden;
}

.spine {
  display: flex;
  align-items: center;
  justify-content: center;
  min-width: 0;
  padding: 9px 0;
  border-radius: 3px 3px 0 0;
  background:
    linear-gradient(to bottom, #0000 4px, #e9c878aa 0 5px, #0000 0),
    linear-gradient(to top, #0000 4px, #e9c878aa 0 5px, #0000 0),
    var(--binding);
  box-shadow: inset 2px 0 2px #fff3, inset -3px 0 3px #0004;
  color: var(--cream);
  font: 11px var(--font-heading);
  container-type: inline-size;
  animation: shelve 0.4s ease-out;
}

.spine > span {
  max-height: 100%;
  writing-mode: vertical-rl;
  white-space: nowrap;
  overflow: hidden;
  text-overflow: ellipsis;
}

@container (max-width: 14px) {
  .spine > span { display: none }
}

.doubtful .spine:last-child:not(:first-child) { margin-left: 12px; rotate: -9deg; transform-origin: bottom left }

.cloth-0 { --binding: #8c3232 }
.cloth-1 { --binding: #2d6652 }
.cloth-2 { --binding: #35537f }
.cloth-3 { --binding: #8f5f17 }
.cloth-4 { --binding: #684068 }
.cloth-5 { --binding: #2f6470 }

.plate {
  display: flex;
  align-items: center;
  justify-content: center;
  gap: 0 0.6rem;
  padding: 0.45rem 0.2rem;
  border-radius: 0 0 var(--radius) var(--radius);
  background: light-dark(#ebe1cb, #2b2720);
  color: var(--foreground);
  font: 1.2rem var(--font-heading);
}

.shelf:hover .plate { background: var(--rule) }
:global([aria-selected=true]) > .shelf > .plate { background: var(--tone); color: var(--cream) }

@keyframes shelve {
  from { translate: 0 -1rem; opacity: 0 }
}

@media (prefers-reduced-motion: reduce) {
  .spine { animation: none }
}

@media (max-width: 40rem) {
  .spines { height: 4.5rem; gap: 1px }
  .spine > span { display: none }
  .plate { flex-direction: column; font-size: 1rem }
}
