.rest-card { display: flex; justify-content: space-between; gap: 1rem; padding: 1.25rem; border-radius: calc(var(--radius) * 1.75); background: var(--sky); color: #dfe0f7; overflow-wrap: anywhere; print-color-adjust: exact }
.rest-card p { margin: 0 }
.time { color: var(--rest); font-size: 2.5rem; font-weight: 700; line-height: 1.25; font-variant-numeric: tabular-nums }
.moon { flex: none; width: 2rem; height: 2rem; color: var(--work) }
