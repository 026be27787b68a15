.back { --gap: 0.3rem; width: fit-content; text-decoration: none }
.roster, .notice { max-width: 46rem }
