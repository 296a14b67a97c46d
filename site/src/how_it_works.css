.card { --tone: var(--primary-text); border: 0; background: var(--selected) }
ol { display: grid; grid-template-columns: repeat(4, minmax(0, 5rem)); gap: 0.4rem; margin: 0; padding: 0 }
li { display: grid; font-size: 0.9em; white-space: nowrap }
b { margin-top: 0.3rem }
