fieldset { display: block; min-width: 0; margin: 0; padding: 0; border: 0 }
legend { margin-bottom: .5rem; padding: 0 }

/* Each radio button is stretched over its label, so it keeps its keys and its focus. */
.scale { display: grid; grid-template-columns: repeat(10, 1fr); gap: 3px }
.scale input { position: absolute; inset: 0; width: 100%; height: 100%; margin: 0; opacity: 0 }

.scale label {
  position: relative;
  display: flex;
  align-items: center;
  justify-content: center;
  gap: 0;
  height: 2.75rem;
  border: 1px solid var(--input);
  border-radius: calc(var(--radius) * .7);
  font-weight: 600;
}

.scale label:hover { background: var(--muted) }
.scale label:has(:disabled) { background: none; opacity: .35 }
.scale label:has(:focus-visible) { outline: 2px solid var(--ring); outline-offset: 1px }

.scale label:has(:checked) {
  border-color: var(--primary);
  background: var(--primary);
  color: var(--primary-foreground);
}

.anchors { display: flex; justify-content: space-between; margin-top: .35rem; font-size: .85em }

/* A high-contrast theme drops every fill but its own. */
@media (forced-colors: active) {
  .scale label:has(:checked) {
    forced-color-adjust: none;
    border-color: CanvasText;
    outline-color: CanvasText;
    background: Highlight;
    color: HighlightText;
  }
}
