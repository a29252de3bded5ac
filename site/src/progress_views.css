.tally, .own-status { display: inline-flex; align-items: center; gap: .6rem }
.tally progress { display: var(--bar-display, block); width: 6rem }
.tally-count { min-width: 4em; font-variant-numeric: tabular-nums; white-space: nowrap }

@media (forced-colors: active) {
  .tally progress { height: .6rem; border: 1px solid }
  .tally progress::-webkit-progress-value { background: Highlight }
  .tally progress::-moz-progress-bar { background: Highlight }
}
