.chart { container-type: inline-size; display: grid; gap: 1.75rem }
.accepted { --bar: var(--clear) }
.lottery { --bar: var(--chance) }
.declined { --bar: var(--out) }
ol { margin: 0; padding: 0; list-style: none }

.line {
  position: relative;
  display: grid;
  grid-template-columns: minmax(0, 1fr) minmax(0, 1.1fr) 6.5rem 7rem;
  align-items: center;
  column-gap: 1.25rem;
  margin: 0;
  border-bottom: 1px solid var(--border);
}

li.line:has(a):hover { background: color-mix(in srgb, var(--muted) 60%, transparent) }
.heading { align-items: end }
.heading hgroup { padding-bottom: .5rem }
.heading h3 { font-size: 1.15rem }
.column-name, .axis { color: var(--muted-foreground); font-size: .85em }
.column-name { padding-bottom: .4rem }

.name { display: grid; padding-block: .55rem; overflow-wrap: anywhere }
.name small { color: var(--muted-foreground) }
.title { color: inherit; font-weight: 500; text-decoration: none }
a.title::after { content: ""; position: absolute; inset: 0; z-index: 1 }
.places { font-variant-numeric: tabular-nums; white-space: nowrap }
.result { justify-self: end }
.former-outcome { display: grid; justify-items: end; padding-block: .25rem; white-space: nowrap }

.track { position: relative; display: flex; align-self: stretch; min-height: 2.25rem }
.axis { align-self: end; min-height: 0 }
.cell { flex: 1; border-inline-start: 1px solid color-mix(in srgb, var(--border) 55%, transparent) }

.cell:last-of-type, .cell:has(+ .bar, + .outline) {
  border-inline-end: 1px solid color-mix(in srgb, var(--border) 55%, transparent);
}

.axis .cell { padding-block: .4rem; border: 0; text-align: center }
.close, .swatch { background: var(--band) }
.axis .close { border-radius: 0; color: var(--foreground); font-weight: 600 }

.bar {
  position: absolute;
  top: calc(50% - .75rem);
  display: flex;
  justify-content: space-around;
  height: 1.5rem;
  border-inline: 3px solid transparent;
  border-radius: .75rem;
  background: var(--bar) padding-box;
  color: light-dark(#fff, #11131c);
  font-size: .8rem;
  line-height: 1.5rem;
  print-color-adjust: exact;
}

.bar:has(b + b) { justify-content: space-between; padding-inline: .7rem }
.out .bar { background-color: var(--out) }

.key { max-width: none; display: flex; align-items: baseline; gap: .6rem }

.swatch {
  flex: none;
  width: .9rem;
  height: .9rem;
  border: 1px solid var(--chance);
  border-radius: 3px;
  translate: 0 .12rem;
}

.outline { border: 1px dashed var(--muted-foreground); background: none }
.track .outline { position: absolute; top: calc(50% - .95rem); height: 1.9rem; border-radius: 1rem }

@container (width < 44rem) {
  .line { grid-template-columns: minmax(0, 1fr) auto; column-gap: .75rem }
  .heading hgroup, .name, .track { grid-column: 1 / -1 }
  .column-name { display: none }
  .places { padding-block: .5rem; color: var(--muted-foreground) }
  .places::before { content: "Could finish " }
}

/* A high-contrast theme drops every fill but its own. A halo keeps each range clear of the band. */
@media (forced-colors: active) {
  .close, .swatch:not(.outline) { background: Highlight }
  .axis .close { forced-color-adjust: none; color: HighlightText }
  .track .outline { outline: 1px solid Canvas }

  .track .bar {
    forced-color-adjust: none;
    border-color: Canvas;
    outline: 2px solid Canvas;
    background: CanvasText padding-box;
    color: Canvas;
  }
}
