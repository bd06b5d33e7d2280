h2 a { color: inherit; text-decoration: none }
h2 a:hover { text-decoration: underline }
.agreed { list-style: none; padding: 0 }
.agreed li { margin: 0; white-space: normal }
