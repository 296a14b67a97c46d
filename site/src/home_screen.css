.poll h3 { font-size: 1.2rem }
.poll h3 a { color: inherit; text-decoration: none }
.poll h3 a:hover { text-decoration: underline }
