.book-menu { --gap: 0.5rem }
.example { padding-block: 0.35rem }
