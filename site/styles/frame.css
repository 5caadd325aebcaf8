/* The page's paper and ink, and its two columns: the lane, and the story beside it. */
:root {
  --serif: "Iowan Old Style", "Palatino Linotype", Palatino, Charter, Georgia, "Liberation Serif", serif;
  --font-heading: var(--serif);
  --paper: light-dark(#f7f0e1, #1b1a24);
  --sheet: light-dark(#fffbf2, #262532);
  --ink: light-dark(#2c2321, #f1e8d8);
  --faint: light-dark(#6d5f56, #b3a99c);
  --rule: light-dark(#ddcfb6, #43404f);
  --alarm: #8f2416;
  --gold: #d9981a;
  --gilt: color-mix(in srgb, var(--gold) 14%, var(--sheet));
}

@media (min-width: 1700px) and (min-height: 900px) { :root { font-size: 118% } }

html, body { background: var(--paper); color: var(--ink) }

.page { max-width: 92rem; margin: 0 auto; padding: 0 1.75rem 1.5rem }

.masthead { display: flex; align-items: center; gap: 0 0.25rem; min-height: 3.75rem }
.masthead h1 { margin: 0 auto 0 0; font-size: 1.45rem; font-style: italic; font-weight: 600 }

.seasons { display: flex; gap: 0.3rem; margin: 0 1rem 0 0; padding: 0; list-style: none }
.seasons li { display: grid; width: 0.8rem; height: 0.8rem; margin: 0; border-radius: 50%; background: var(--rule) }
.seasons li:nth-child(4n):not(:last-child) { margin-right: 0.5rem }
.seasons li[aria-current="step"] { outline: 1.5px solid var(--ink); outline-offset: 1.5px }
.seasons li:has(.is-broken) { background: none }

/* A cross would clip its own focus ring, so the ring goes round its place in the bar. */
.seasons li:has(:focus-visible) { outline: 2.5px solid var(--ink); outline-offset: 2px }
.bead:focus-visible { outline: none }
.bead { border-radius: 50%; background: var(--vow, var(--faint)) }

.bead.is-broken {
  border-radius: 0;
  clip-path: polygon(0 18%, 18% 0, 50% 32%, 82% 0, 100% 18%, 68% 50%, 100% 82%, 82% 100%, 50% 68%, 18% 100%, 0 82%, 32% 50%);
}

/* A contrast theme keeps only its own colors, so there a season to come is hollow and a lived one is solid. */
@media (forced-colors: active) {
  .seasons li:not(:has(.bead)) { border: 1px solid CanvasText }
  .bead { background: CanvasText }
}

/* The picture is as wide as it can be while it and the vows under it still fit the window. */
.page > main {
  display: grid;
  grid-template-columns: minmax(0, max(28rem, (100dvh - 11.5rem) * 4 / 3)) minmax(min(28rem, 40vw), 1fr);
  gap: 2.25rem;
  align-items: start;
}

.lane { position: sticky; top: 1rem; display: grid; gap: 0.75rem }
.legend { margin: 0; color: var(--faint); font: italic 1rem / 1.4 var(--serif); text-align: center; text-wrap: balance }

@media (max-width: 56rem) {
  .page { padding: 0 1rem 2rem }
  .masthead { flex-wrap: wrap; padding-top: 0.4rem }
  .masthead h1 { font-size: 1.25rem }
  .seasons { order: 1; justify-content: space-between; gap: 0; width: 100%; margin: 0.25rem 0 0.75rem }
  .page > main { grid-template-columns: minmax(0, 1fr); gap: 1.25rem }

  /* In one column, the story comes straight after the picture. */
  .lane { display: contents }
  .ledger, .legend { order: 1 }
}

/* Each vow has one color for its cord and lanterns, and a stronger one for text. */
.vow-0, [data-vow="0"] { --vow: #e04a2f; --vow-text: light-dark(#b0321b, #ff9a82) }
.vow-1, [data-vow="1"] { --vow: #17a08b; --vow-text: light-dark(#0b6b5d, #6fdcc8) }
.vow-2, [data-vow="2"] { --vow: #9b5bd6; --vow-text: light-dark(#6f35a6, #d0a6f7) }
