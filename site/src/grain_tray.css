.tray { display: flex; flex-wrap: wrap; gap: .6rem; margin: 0; padding: 0; list-style: none }
li { display: grid; place-items: center; width: 4rem; margin: 0; font-weight: 700 }
li > * { grid-area: 1 / 1 }
svg { width: 100%; height: auto }
polygon { fill: none; stroke: currentColor; stroke-dasharray: 3 3; stroke-linejoin: round }

.clear { --grain: var(--clear) }
.drawn { --grain: var(--chance) }
.clear, .drawn { color: #11131c }

:is(.clear, .drawn) polygon {
  fill: var(--grain);
  stroke: var(--grain);
  stroke-dasharray: none;
  stroke-width: 3;
}

.set-aside li { --grain: var(--out) }
.set-aside span { text-decoration: line-through }

@media (forced-colors: active) {
  :is(.clear, .drawn) polygon { fill: Canvas; stroke: currentColor }
}

@media (prefers-reduced-motion: no-preference) {
  .drawn { animation: land .5s ease-out backwards }
}

@keyframes land {
  from { opacity: 0; transform: translateY(-1.5rem) rotate(-50deg) scale(.5) }
}
