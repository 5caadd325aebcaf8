/* The column in which the story is told. */
.story { display: grid; gap: 1rem; max-width: 36rem; animation: arrive 0.45s ease-out }
.story :is(h2, h3, p, ul) { margin: 0 }
.story h2 { font: 600 2rem / 1.12 var(--serif); outline: none }
.story > p { font: 1.13rem / 1.5 var(--serif) }
.story .note { color: var(--faint); font: 0.875rem / 1.4 var(--font-sans) }
.story button.primary { min-height: 2.75rem; padding-inline: 1.4rem }

@keyframes arrive { from { opacity: 0; translate: 0 0.5rem } }

.swearing { gap: 0.8rem }
.swearing .row button { min-height: 2.75rem }
.swearing label small { display: inline; font-weight: 400 }

.vow-builder {
  display: grid;
  grid-template-columns: auto minmax(0, 1fr) minmax(0, 1fr);
  align-items: center;
  gap: 0.5rem;
  padding: 0.6rem 0.7rem;
  border-left: 4px solid var(--vow);
  border-radius: 0.4rem;
  background: var(--sheet);
  font: italic 1.05rem var(--serif);
}

.vow-builder select {
  width: 100%;
  min-width: 0;
  padding-inline: 0.5rem 1.6rem;
  color: var(--vow-text);
  font: 600 1rem var(--serif);
}

@media (max-width: 30rem), (56rem < width < 82rem) {
  .vow-builder { grid-template-columns: repeat(2, minmax(0, 1fr)); row-gap: 0.2rem }
  .vow-builder span { grid-column: 1 / -1 }
}
