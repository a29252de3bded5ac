.steps {
  display: flex;
  flex-wrap: wrap;
  align-items: center;
  gap: .6rem;
  margin: 0;
  padding: 0;
  list-style: none;
}

li { display: flex; align-items: center; gap: .4rem; margin: 0; color: var(--muted-foreground) }

li + li::before {
  content: "";
  width: 1.25rem;
  margin-inline-end: .2rem;
  border-top: 1px solid var(--input);
}

li[aria-current] { color: var(--foreground); font-weight: 600 }

.mark {
  display: grid;
  place-items: center;
  width: 1.4rem;
  height: 1.4rem;
  border: 1px solid var(--input);
  border-radius: 50%;
  font-size: .75rem;
}

:is(.done, [aria-current]) .mark {
  border-color: var(--primary);
  background: var(--primary);
  color: var(--primary-foreground);
}

/* A phone has no room for the lines between four steps. */
@media (width < 32rem) {
  .steps:has(li:nth-child(4)) { font-size: .85em }
  .steps:has(li:nth-child(4)) li::before { display: none }
}
