.book-menu { --gap: 0.5rem; white-space: normal }
.book-menu :global(button) { width: 100% }
.example { padding-block: 0.35rem }
