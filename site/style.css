@import "stet/look";

@palette { color: #5b3cc4; gray: warm }

:root { --radius: 12px; --font-size: 15px }

h1, h2, h3, p { overflow-wrap: anywhere }
.form-card { max-width: 36rem }

.sign-in { width: 100%; max-width: 24rem; margin-inline: auto }
.signed-out { visibility: hidden }
.sign-in-again { width: 26rem; border: 0; background: none; box-shadow: none }
.sign-in-again[open] { display: grid; gap: 1rem }
.sign-in-again > .row { order: -1 }
.sign-in-again::backdrop { background: var(--background) }
fieldset[name=code] { display: contents }
