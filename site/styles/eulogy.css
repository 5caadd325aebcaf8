/* The eulogy, set as a speech with the neighbors' own words beside their faces. */
.eulogy :is(section, footer) { display: grid; gap: 0.75rem; padding-top: 1rem; border-top: 1px solid var(--rule) }
.eulogy :is(section, footer) p { font: 1.08rem / 1.5 var(--serif) }
.eulogy .big-day { padding-left: 0.75rem; border-left: 3px solid var(--gold) }
.eulogy section .unanswered { font-style: italic }
.eulogy h3 { font-size: 1.25rem }
.eulogy footer p:last-child { font-size: 1.25rem; font-style: italic }

.eulogy figure {
  display: grid;
  grid-template-columns: auto 1fr;
  gap: 0.15rem 0.75rem;
  margin: 0;
  padding: 0.75rem 0.9rem;
  border-radius: 0.5rem;
  background: var(--sheet);
}

.eulogy .portrait { grid-row: span 2; width: 2.75rem; height: 2.75rem }
.eulogy blockquote { margin: 0; padding: 0; border: 0; color: inherit; font: italic 1.08rem / 1.4 var(--serif) }
.eulogy figcaption { margin: 0; color: var(--faint); font-size: 0.8rem }
