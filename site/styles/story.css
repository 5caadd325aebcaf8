/* The column in which the story is told. */
.story { display: grid; gap: 1rem; max-width: 36rem; animation: arrive 0.45s ease-out }
.story :is(h2, h3, p, ul) { margin: 0 }
.story h2 { font: 600 2rem / 1.12 var(--serif); outline: none; overflow-wrap: anywhere }
.story > p { font: 1.13rem / 1.5 var(--serif) }
.story .note { color: var(--faint); font: 0.875rem / 1.4 var(--font-sans) }
.story :is(.row, .onward) button { min-height: 2.75rem; padding-inline: 1.3rem }

@keyframes arrive { from { opacity: 0; translate: 0 0.5rem } }

.swearing { gap: 0.8rem }
.swearing label small { display: inline; font-weight: 400 }

.vow-builder {
  display: grid;
  grid-template-columns: auto minmax(0, 1fr) minmax(0, 1fr);
  align-items: center;
  gap: 0.5rem;
  padding: 0.6rem 0.7rem;
  border-left: 4px solid var(--vow);
  border-radius: 0.4rem;
  background: var(--sheet);
  font: italic 1.05rem var(--serif);
}

.vow-builder select {
  width: 100%;
  min-width: 0;
  padding-inline: 0.5rem 1.6rem;
  color: var(--vow-text);
  font: 600 1rem var(--serif);
}

@media (max-width: 30rem), (56rem < width < 70rem) {
  .vow-builder { grid-template-columns: repeat(2, minmax(0, 1fr)); row-gap: 0.2rem }
  .vow-builder span { grid-column: 1 / -1 }
}

.dateline { color: var(--faint); font-size: 0.75rem; font-weight: 600; letter-spacing: 0.07em; text-transform: uppercase }
.story hgroup { display: grid; gap: 0.3rem }
.vow-name { color: var(--vow-text); font: italic 700 1.12em var(--serif) }
.breaks { margin-right: 0.4em; padding: 0.1em 0.15em 0.1em 0.45em; border-radius: 0.25rem; background: var(--alarm); color: #fff4e6 }

.faces { display: flex; flex: none }
.faces .portrait { box-shadow: 0 0 0 2px var(--sheet) }
.faces .portrait + .portrait { margin-left: -0.45rem }
.witnesses { display: flex; align-items: center; gap: 0.6rem }

/* A door to go to, or a thing to do. */
.option {
  display: grid;
  gap: 0.2rem 0.75rem;
  justify-content: stretch;
  justify-items: start;
  width: 100%;
  padding: 0.75rem 1rem;
  border: 1px solid var(--rule);
  border-radius: 0.5rem;
  background: var(--sheet);
  text-align: left;
  white-space: normal;
  transition: border-color 0.15s, translate 0.15s, box-shadow 0.15s;
}

.option:hover { border-color: var(--ink); translate: 0 -1px; box-shadow: 0 3px 10px #0002 }
.option strong { font: 600 1.2rem / 1.25 var(--serif) }
.option small { color: var(--faint); font-size: 0.85rem; line-height: 1.4 }
.option .verdict b:not(.breaks) { color: var(--ink) }

.choice { display: flex; flex-wrap: wrap; align-items: baseline; justify-content: space-between; padding-block: 0.65rem }
.choice small:not(.verdict) { flex-basis: 100% }
.choice + .choice { margin-top: -0.4rem }

/* The way home is quieter than the choices above it. */
.way-home { margin-top: -0.4rem; padding-block: 0.5rem; border-color: transparent; background: none }
.way-home:hover { border-color: var(--rule); box-shadow: none }
.way-home strong { color: var(--faint); font: italic 1.05rem / 1.25 var(--serif); text-decoration: underline dotted; text-underline-offset: 0.2em }

.door { grid-template-columns: 1fr auto }
.door .faces { grid-area: 1 / 2 / span 3; align-self: center }

/* A big day's door is lit like a lantern. */
.door.is-asking { border-color: var(--gold); border-left-width: 6px; background: var(--gilt) }
.door.is-asking .faces { grid-row-end: span 4 }
.plea { font: italic 1rem / 1.3 var(--serif) }

.story > .conflict {
  display: flex;
  align-items: center;
  gap: 0.6rem;
  padding: 0.65rem 0.9rem;
  border-radius: 0.5rem;
  background: var(--alarm);
  color: #fff4e6;
  font: italic 600 1.05rem / 1.3 var(--serif);
}

.conflict svg { flex: none }

.news { display: grid; gap: 0.55rem; padding-top: 0.8rem; border-top: 1px solid var(--rule) }
.news h3 { font-size: 0.95rem; font-weight: 400 }
.news ul { display: grid; gap: 0.55rem; padding: 0; list-style: none }
.news ul:empty { display: none }
.news li { display: flex; align-items: center; gap: 0.7rem; margin: 0; font: 1.02rem / 1.3 var(--serif) }
.news li small { display: block; color: var(--faint); font: 0.75rem var(--font-sans) }
.news .stake small { color: var(--ink); font-weight: 700 }
.broken .portrait { filter: grayscale(1) }

/* A stake that has come good, or a neighbor who has stopped asking. */
.story .tidings { display: flex; align-items: center; gap: 0.7rem; font: 1.02rem / 1.3 var(--serif) }
.story .came-good { padding: 0.5rem 0.7rem; border-radius: 0.5rem; background: var(--gilt); font-weight: 600 }
.story .stopped-asking { padding-top: 0.8rem; border-top: 1px solid var(--rule); font-style: italic }

/* The way on stays in reach under a long list of news. */
.onward { position: sticky; bottom: 0; padding: 0.75rem 0; background: linear-gradient(transparent, var(--paper) 35%) }
