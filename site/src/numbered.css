.numbered { display: inline-flex }
.numbered > :first-child { flex: none; white-space: pre }
