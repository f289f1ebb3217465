@import "stet/look";

@palette { color: #3b3f9e; gray: warm }

:root {
  --radius: 10px;
  --font-size: 15px;
  --font-heading: "Iowan Old Style", Charter, Georgia, "Liberation Serif", serif;
}

.hint { display: block; margin-top: .375rem; color: var(--muted-foreground) }
.courses { display: grid; gap: 1rem; grid-template-columns: repeat(auto-fill, minmax(min(19rem, 100%), 1fr)) }
.course { display: grid; gap: 1rem; align-content: space-between; color: inherit; text-decoration: none }
.course:hover { border-color: var(--primary) }
.course h3 { font-size: 1.25rem }
.join-code { font: 600 1.5rem ui-monospace, monospace; letter-spacing: .08em; text-transform: uppercase }

.sign-in { width: 100%; max-width: 24rem; margin-inline: auto }
.signed-out { visibility: hidden }
.sign-in-again { width: 26rem; border: 0; background: none; box-shadow: none }
.sign-in-again[open] { display: grid; gap: 1rem }
.sign-in-again > .row { order: -1 }
.sign-in-again::backdrop { background: var(--background) }
fieldset[name=code] { display: contents }
