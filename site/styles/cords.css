/* The vows' cords, and the lanterns that hang from them. */
.cord > path { fill: none; stroke: var(--vow); stroke-width: 3; stroke-linecap: round }

.cord > text {
  fill: color-mix(in srgb, var(--vow), #000 42%);
  font: italic 700 20px var(--serif);
  text-anchor: middle;
  transition: fill 1.2s;
}

.hour-night .cord > text { fill: color-mix(in srgb, var(--vow), #fff 66%) }
