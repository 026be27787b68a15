.gap { display: grid; grid-template-columns: auto 1fr 1fr; gap: 0.25rem 0.75rem; align-items: center }
.need, .remedy { display: grid; justify-items: start; overflow-wrap: anywhere }
.need > span { font-weight: 500 }
.undecided { color: var(--purple) }
.proposal { --gap: 0.6rem }
.proposal button { align-self: start; justify-self: start }

@media (max-width: 40rem) {
  .gap { grid-template-columns: auto 1fr }
  .remedy { grid-column: 2 }
}
