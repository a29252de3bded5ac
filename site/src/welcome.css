.welcome {
  display: grid;
  grid-template-columns: repeat(auto-fit, minmax(min(19rem, 100%), 1fr));
  align-content: center;
  align-items: center;
  gap: 2rem;
  max-width: 62rem;
  min-height: 90dvh;
  margin-inline: auto;
  padding: 1rem;
}

.sky { align-self: stretch; align-content: center }
h1 { font-size: clamp(2rem, 5vw, 2.75rem) }
p { font-size: 1.1rem }
svg { width: 100%; max-width: 22rem; height: auto }
path { stroke-width: 12; stroke-linecap: round }
