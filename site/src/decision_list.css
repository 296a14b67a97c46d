.decisions { grid-template-columns: repeat(auto-fill, minmax(min(20rem, 100%), 1fr)) }
.decided { display: grid; align-content: start; gap: 0.6rem; overflow-wrap: anywhere }
.heading { display: flex; align-items: center; gap: 0.6rem }
.heading h3 { flex: 1 }
.heading button { flex: none }
