.tally { display: flex; flex-wrap: wrap; gap: 0.75rem 3px }
.share { flex-basis: 0; min-width: 10.5rem }
.share p { margin: 0.3rem 0 0; color: var(--muted-foreground) }
.share strong { color: var(--foreground); font: 700 1.6rem var(--font-heading) }
.segments { display: flex; gap: 3px }
.segments span { flex: 1; height: 0.7rem; border-radius: 3px; background: var(--fill) }
.share-booked { --fill: #2f9c66 }
.share-suggested { --fill: #efb23b }
.share-choice { --fill: #9566d6 }
.share-unfilled { --fill: var(--red) }

.notices { --gap: 0.5rem }
.more { align-self: start; justify-self: start }
.learner { --gap: 0.75rem }
.learner h3 { flex: 0 1 auto; margin: 0; overflow-wrap: anywhere }
.learner header { justify-content: start }
.learner h3 a { color: inherit }
