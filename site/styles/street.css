/* The picture of the lane. Each hour and season sets a few colors, and the shapes fade between them. */
.street {
  display: block;
  width: 100%;
  border-radius: 0.6rem;
  user-select: none;
  --window: #40525c;
  --room: #57423a;
  --dusk: 0;
  --clouds: 0.55;
  --stars: 0;
}

.hour-morning { --high: #a9d3de; --low: #fdf0cf; --sun: #fff8dc; --sun-at: 150px 236px }
.hour-afternoon { --high: #f3c98b; --low: #fbe7c2; --sun: #fff4d6; --sun-at: 590px 232px }
.street.is-raining { --high: #a3b2ba; --low: #d7dcd6; --sun: transparent; --dusk: 0.14 }

.street.hour-night {
  --high: #1c2557;
  --low: #86608f;
  --sun: transparent;
  --sun-at: 470px 258px;
  --window: #ffd57e;
  --room: #d9964c;
  --dusk: 0.56;
  --clouds: 0.1;
  --stars: 1;
}

.street.hour-night.is-raining { --high: #232b45; --low: #5a6482; --stars: 0 }

.season-autumn { --leaf: #8e9a45; --bloom: #f4c542 }
.season-winter { --leaf: #5c7a66; --bloom: #5c7a66 }
.season-spring { --leaf: #74ad5c; --bloom: #ffb6cb }
.season-summer { --leaf: #3f8a4f; --bloom: #f0492e }

.sky-high { stop-color: var(--high); transition: stop-color 1.2s }
.sky-low { stop-color: var(--low); transition: stop-color 1.2s }
.sun { fill: var(--sun); translate: var(--sun-at); transition: fill 1.2s, translate 1.2s }
.stars { fill: #fff6dc; opacity: var(--stars); transition: opacity 1.2s }
.clouds { fill: #fff; opacity: var(--clouds); transition: opacity 1.2s }
.skyline { fill: #5b4a68; opacity: 0.17 }
.dusk { fill: #12163a; opacity: var(--dusk); transition: opacity 1.2s }
.window { fill: var(--window); transition: fill 1.2s }
.room { fill: var(--room); transition: fill 1.2s }
.foliage { fill: var(--leaf); transition: fill 1.2s }
.blossom { fill: var(--bloom); transition: fill 1.2s }

.line, .wire, .wood, .slats, .steam { fill: none; stroke-linecap: round; stroke-linejoin: round }
.wire { stroke: #33292c }
.wire:not([stroke-width]) { stroke-width: 1.6 }
.wood { stroke: #a9763f; stroke-width: 3.5 }
.slats { stroke: #000; stroke-opacity: 0.14; stroke-width: 1.5 }
.steam { stroke: #fff; stroke-opacity: 0.6; stroke-width: 2.5 }
.shade { fill: #000; opacity: 0.14 }
.skin { fill: #e9b78d }
.zebra { fill: #f6efdd; opacity: 0.3 }
.sign { fill: #fbf3df; font: 700 14px var(--serif); letter-spacing: 0.16em; text-anchor: middle }

.stall-0 .produce { fill: #f0922f }
.stall-1 .produce { fill: #7fb54b }
.stall-2 .produce { fill: #dc4a5f }

.rain { pointer-events: none }
.rain rect { animation: rain 0.32s linear infinite }
.raindrop { stroke: #fff; stroke-opacity: 0.5; stroke-width: 1.3 }
@keyframes rain { to { translate: 0 120px } }

.portrait { flex: none; width: 2.25rem; height: 2.25rem; border-radius: 50%; background: #d8c39a }

.traffic { pointer-events: none }
.track { fill: none; stroke: #fff3d6; stroke-opacity: 0.4; stroke-width: 2; stroke-linecap: round }
.headlight { fill: #ffe9a8; opacity: 0 }
.hour-night .headlight { opacity: 0.17 }
.halo { fill: #fff3d6; opacity: 0.4 }
.absence { fill: none; stroke: #fff3d6; stroke-width: 2; stroke-dasharray: 4 5 }

.tag {
  fill: #fffaf0;
  stroke: #2c2321;
  stroke-width: 3.5;
  stroke-linejoin: round;
  paint-order: stroke;
  font: italic 700 15px var(--serif);
  text-anchor: middle;
}

.horn { fill: #ffd95e }

.neighbor { outline: none; transition: translate 1.1s ease-in-out, opacity 0.6s, visibility 0.6s }
.neighbor:focus-visible { outline: 3px solid #ffd95e; outline-offset: 3px }
.neighbor.is-indoors { opacity: 0; visibility: hidden }
.is-solemn .smile { transform-box: fill-box; transform-origin: center; scale: 1 -0.6 }

.door-bubble, .asker { cursor: pointer }
.bubble { animation: bob 0.9s ease-in-out infinite alternate }
.bubble path { fill: #fffaf0; stroke: #2c2321; stroke-width: 2 }
.bubble circle { fill: #2c2321 }
.is-asking .bubble { scale: 1.2 }
.is-asking .bubble path { fill: #ffb92e }
.bubble text { fill: #2c2321; font: 800 24px var(--font-sans); text-anchor: middle }
.door-bubble:hover .bubble path { fill: #ffd95e }
@keyframes bob { to { translate: 0 -6px } }

.wave { fill: #6f7f74; stroke: #fff3; stroke-width: 2; animation: drift linear infinite }
.wave:nth-child(odd) { fill: #5f7470 }
.hour-night .wave { fill: #34506b }
.hour-night .wave:nth-child(odd) { fill: #2a425c }
@keyframes drift { to { translate: 120px 0 } }

.is-still * { animation-play-state: paused !important }
