.ideas { grid-template-columns: repeat(auto-fill, minmax(min(20rem, 100%), 1fr)) }
.idea { display: flex; align-items: start; gap: 0.25rem }
.idea > div { flex: 1; min-width: 0; display: grid; gap: 0.25rem }
