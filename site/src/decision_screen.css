.summary { display: flex; flex-wrap: wrap; align-items: center; justify-content: space-between; gap: 1.5rem }
.summary h2 { font-size: 1.5rem }
.summary button { min-height: 3rem; padding-inline: 1.5rem; font-size: 1.05rem }
.signatures { display: flex; flex-wrap: wrap; gap: .15rem 1.5rem; font-size: .9em }
