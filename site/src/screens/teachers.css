.teachers { display: grid; grid-template-columns: repeat(auto-fill, minmax(min(24rem, 100%), 1fr)); gap: 1rem; align-items: start }
.teachers article { --gap: 0.75rem; overflow-wrap: anywhere }
.hours { padding: 0; list-style: none }
