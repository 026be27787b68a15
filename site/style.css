@import "stet/look";

@palette { color: #17479e; gray: warm }

:root {
  --font-heading: "Iowan Old Style", "Palatino Linotype", Georgia, "Liberation Serif", serif;

  /* Each state of a unit has an ink, and a wash for that ink to be read on. */
  --blue: light-dark(#17479e, #a5c1f7);
  --blue-wash: light-dark(#dde7f9, #22365c);
  --green: light-dark(#17683f, #83d8a9);
  --green-wash: light-dark(#e0f3e7, #153424);
  --amber: light-dark(#855000, #f6c667);
  --amber-wash: light-dark(#fdefcc, #3d2e0f);
  --purple: light-dark(#6a35b0, #cdb0f7);
  --purple-wash: light-dark(#efe6fb, #34234f);
  --red: light-dark(#b3261e, #ffa198);
  --red-wash: light-dark(#fde7e4, #451c19);
}

.shell > header { background: light-dark(#f3efe6, #1d1b18) }
.shell nav [aria-current] { color: var(--blue) }
.brand { font-family: var(--font-heading); font-size: 1.2rem }
.brand img { width: 1.75rem; height: 1.75rem }
h1 { font-size: 2.1rem; letter-spacing: -0.01em }
h2 { font-family: var(--font-heading); font-size: 1.45rem }
h3 { font-family: var(--font-sans); font-size: 1rem }
.list > li { align-items: center; column-gap: 0.75rem }

/* A unit's numbered square. Its edge and its fill tell the states apart, as well as its color. */
.mark {
  display: inline-grid;
  flex: none;
  place-items: center;
  box-sizing: border-box;
  width: 1.6rem;
  height: 1.6rem;
  border: 1px solid var(--border);
  border-radius: 6px;
  color: var(--muted-foreground);
  font-size: 0.75rem;
  font-weight: 600;
  line-height: 1;
  print-color-adjust: exact;
}
.mark-completed { border: 0; background: var(--blue-wash); color: var(--blue) }
.mark-booked { border: 2px solid; background: var(--green-wash); color: var(--green) }
.mark-suggested { border: 2px dashed; background: var(--amber-wash); color: var(--amber) }
.mark-choice { border: 3px double; background: var(--purple-wash); color: var(--purple) }
.mark-unfilled { border: 0; background: var(--red); color: var(--card) }

.tools { --gap: 0.15rem; flex-wrap: nowrap }

/* A main column with a narrower one beside it, or below it if there's no room. */
.with-aside {
  display: grid;
  grid-template-columns: minmax(0, 1fr);
  gap: 2rem;
  align-items: start;
  margin-top: 1.75rem;
}
@media (min-width: 72rem) {
  .with-aside { grid-template-columns: minmax(0, 1fr) 18.5rem }
}

.notice {
  display: flex;
  flex-wrap: wrap;
  align-items: center;
  gap: 0.5rem 0.7rem;
  padding: 0.55rem 0.9rem;
  border-radius: var(--radius);
  background: var(--blue-wash);
}
.notice p { flex: 1 1 14rem; max-width: none; margin: 0 }
.notice :is(button, .button) { background: var(--card) }
.stack > *, .card > :is(header, p) { margin-block: 0 }
.notice.waiting { background: var(--amber-wash) }
.notice:is(.booking-flag, .teacher-flag) { background: var(--red-wash) }
.stack:empty { display: none }

.field { display: grid; gap: 0.4rem }
.fields { display: grid; grid-template-columns: repeat(auto-fit, minmax(8.5rem, 1fr)); gap: 0.75rem; align-items: end }
.form-dialog { width: min(36rem, 100vw - 1.5rem); max-width: none; margin-block: auto }
