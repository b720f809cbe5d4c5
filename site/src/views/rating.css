.stars { color: #9b907c; letter-spacing: 0.05em; white-space: nowrap }
.won { color: var(--gold) }
