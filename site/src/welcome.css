main {
  display: grid;
  grid-template-columns: repeat(auto-fit, minmax(min(26rem, 100%), 1fr));
  min-height: 100dvh;
}

.pitch, .form { display: grid; gap: 1rem; align-content: center; padding: clamp(1.5rem, 6vw, 6rem) }
.pitch { background: linear-gradient(150deg, #3b3f9e, #1f2159); color: #fff }
.pitch > * { margin: 0 }
h1 { font-size: clamp(2.25rem, 4.5vw, 3.5rem) }
p { font-size: 1.25rem }
ol { color: #e4e5ff; line-height: 1.7 }
li::marker { color: var(--gold); font-weight: 700 }
