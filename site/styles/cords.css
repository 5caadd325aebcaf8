/* The vows' cords, and the lanterns that hang from them. */
.cord > path { fill: none; stroke: var(--vow); stroke-width: 3; stroke-linecap: round }

.cord > text {
  fill: color-mix(in srgb, var(--vow), #000 42%);
  font: italic 700 20px var(--serif);
  text-anchor: middle;
  transition: fill 1.2s;
}

.hour-night .cord > text { fill: color-mix(in srgb, var(--vow), #fff 66%) }

.cord.is-snapped > path:not(.frayed) { stroke-dasharray: 48 4 }
.cord.is-snapped > text { opacity: 0.55; text-decoration: line-through }
.knot circle { fill: var(--vow) }
.knot path { fill: none; stroke: var(--vow); stroke-width: 2.5; stroke-linecap: round }

/* A lantern whose plan was disturbed hangs dark and askew. */
.lantern { rotate: 24deg; opacity: 0.6; transition: rotate 0.9s cubic-bezier(0.3, 2.2, 0.5, 1), opacity 1.2s }

/* Its size is set on the shape inside it, since Chromium paints whatever sways without its `scale`. */
.shape { transition: scale 0.7s }
.habit > .shape { scale: 0.62 }

.silk { fill: #57525c; transition: fill 1.2s }
.flame { fill: #fff0b8; opacity: 0.1; transition: opacity 1.2s }
.glow { opacity: 0; pointer-events: none; transition: opacity 1.2s }
.star { stroke: #3a2a26; stroke-width: 2; stroke-linejoin: round }
.cap { stroke: #3a2a26; stroke-width: 4; stroke-linecap: round }
.tassel { stroke: #c9932f; stroke-width: 2 }

.lantern.is-lit { rotate: 0deg; opacity: 1; animation: sway 2.6s ease-in-out infinite alternate }
.is-lit .silk { fill: var(--vow) }
.hour-night .is-lit .star { stroke: #ffe2a0 }
.is-lit .flame { opacity: 0.36 }
.is-lit .glow { opacity: 0.45 }
.hour-night .is-lit .glow { opacity: 0.8 }

@starting-style { .lantern > .shape { scale: 0 } }
@keyframes sway { from { transform: rotate(-3deg) } to { transform: rotate(3deg) } }

/* While you consider a choice, the lanterns that it would put out tremble. */
.page:has([data-breaks="0"]:is(:hover, :focus-visible)) .vow-0 .is-lit,
.page:has([data-breaks="1"]:is(:hover, :focus-visible)) .vow-1 .is-lit,
.page:has([data-breaks="2"]:is(:hover, :focus-visible)) .vow-2 .is-lit {
  animation: tremble 0.16s linear infinite alternate;
  opacity: 0.65;
}

@keyframes tremble { from { transform: rotate(-9deg) } to { transform: rotate(9deg) } }
