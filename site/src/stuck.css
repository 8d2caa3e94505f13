.figure { margin-block: .5rem }
.figure strong { font-size: 1.6rem }
li { align-items: center; overflow-wrap: anywhere }
li > b { flex: 0 1 min(14rem, 25%) }
.began { display: flex; flex: 1; align-items: center; gap: .5rem }
.began > .muted { flex: none }
