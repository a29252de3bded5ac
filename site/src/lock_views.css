.sealed { max-width: 46rem }
.sealed h2 { display: flex; align-items: center; gap: .5rem }
.checklist .status { white-space: normal }
