.with-figures { max-width: 54rem }

/* A curator's rows have an address, which needs the room more than the bar does. */
@media (width < 40rem) {
  .list { --bar-display: none }
}
