@import "stet/look";

@palette { color: #3b3f9e; gray: warm }

:root {
  --gold: #e9a923;
  --radius: 10px;
  --font-size: 15px;
  --font-heading: "Iowan Old Style", Charter, Georgia, "Liberation Serif", serif;
}

h1, h2, h3, hgroup p { overflow-wrap: anywhere }
h2 { font-family: var(--font-heading); font-size: 1.3125rem }
main.narrow > form.card { max-width: none }
.hint { display: block; margin-top: .375rem; color: var(--muted-foreground) }

/* A question may name a whole class, and its title and buttons have to stay in view. */
dialog[role=alertdialog] p { max-height: 50dvh; overflow-y: auto; overflow-wrap: anywhere }

/* Lists of courses and assignments */
.courses {
  display: grid;
  gap: 1rem;
  grid-template-columns: repeat(auto-fill, minmax(min(19rem, 100%), 1fr));
}
.course {
  display: grid;
  gap: 1rem;
  align-content: space-between;
  color: inherit;
  text-decoration: none;
}
a.card:hover { border-color: var(--primary) }
.course h3 { font-size: 1.25rem }
.assignments { display: grid; gap: .625rem }
.assignments > *, .assignment p { margin-block: 0 }
.assignments + .assignments { margin-top: .75rem }
.assignment {
  display: flex;
  flex-wrap: wrap;
  align-items: center;
  gap: .5rem 1rem;
  padding: .875rem 1rem;
  color: inherit;
  text-decoration: none;
}
.assignment > :nth-child(2) { flex: 1 1 13rem; min-width: 0 }
.assignment h3 { margin-bottom: .125rem; font-size: 1.0625rem }
.draft { padding: .875rem 1rem; color: inherit; text-decoration: none; overflow-wrap: anywhere }

/* A student's screens, with the wallet down the side */
.with-sidebar {
  display: grid;
  margin-top: 1.5rem;
  gap: 1.5rem 2rem;
  align-items: start;
  grid-template-columns: minmax(0, 1fr);
}
@media (min-width: 56rem) {
  .with-sidebar { grid-template-columns: 24.5rem minmax(0, 1fr) }
}
.how-it-works { color: var(--muted-foreground) }

/* Table cells */
.row-actions { display: flex; justify-content: end; gap: .25rem }
.two-lines b { font-weight: 600 }
.two-lines small { display: block; color: var(--muted-foreground); font-weight: 400 }

/* Text that people have written */
.written { white-space: pre-wrap; overflow-wrap: anywhere; line-height: 1.6 }
article.written {
  padding: clamp(1.25rem, 4vw, 2.5rem);
  font-family: var(--font-heading);
  font-size: 1.125rem;
}
textarea.tall { min-height: 11rem }

/* Joining and signing in */
.invitation { justify-content: space-between }
.join-code {
  font: 600 1.5rem ui-monospace, monospace;
  letter-spacing: .08em;
  text-transform: uppercase;
}

input.join-code { height: 3.25rem }
input.join-code::placeholder { font-weight: 400; opacity: .6 }
.sign-in { width: 100%; max-width: 24rem; margin-inline: auto }
.sign-in button { width: 100% }
.signed-out { visibility: hidden }
.sign-in-again { width: 26rem; border: 0; background: none; box-shadow: none }
.sign-in-again[open] { display: grid; gap: 1rem }
.sign-in-again > .row { order: -1 }
.sign-in-again::backdrop { background: var(--background) }
fieldset[name=code] { display: contents }
