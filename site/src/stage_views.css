.steps {
  display: flex;
  flex-wrap: wrap;
  align-items: center;
  gap: .6rem;
  margin: 0;
  padding: 0;
  list-style: none;
}

li { display: flex; align-items: center; gap: .4rem; margin: 0; color: var(--muted-foreground) }

li + li::before {
  content: "";
  width: 1.25rem;
  margin-inline-end: .2rem;
  border-top: 1px solid var(--input);
}

li[aria-current] { color: var(--foreground); font-weight: 600 }

.mark {
  display: grid;
  place-items: center;
  width: 1.4rem;
  height: 1.4rem;
  border: 1px solid var(--input);
  border-radius: 50%;
  font-size: .75rem;
}

:is(.done, [aria-current]) .mark {
  border-color: var(--primary);
  background: var(--primary);
  color: var(--primary-foreground);
}
