.sections { --gap: 2rem }
.sections > :global(section) { --gap: 0.75rem }
article { --gap: 0.4rem; padding-block: 0.9rem 0.6rem }
details { padding: 0 0 0 2.35rem; border: 0 }
summary { padding-block: 0.25rem; color: var(--muted-foreground); font-size: 0.8rem; font-weight: 400 }
.options li { flex-wrap: wrap }
.options li > div { flex: 1 1 14rem }
.history a { color: inherit; text-decoration: none }
.history a:hover { text-decoration: underline }
