.heading { align-items: start }
.heading hgroup { flex: 1 1 14rem }
h2.prompt { text-wrap: pretty; font-size: 1.6rem; line-height: 1.3 }
.private { display: flex; align-items: center; gap: .5rem; font-size: .9rem }

.turnout { display: flex; flex-wrap: wrap; align-items: center; gap: 1rem 2rem }
.turnout > .stack { flex: 1 1 18rem; --gap: .5rem }
.turnout progress { width: 100% }
.count :global(strong) { font-size: 1.6rem }

.forecast { --gap: .25rem }
.forecast .row { --gap: .25rem 2.5rem }
