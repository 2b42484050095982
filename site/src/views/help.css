.help { width: 36rem }
h2, h3, p, ul { margin: 0 }
h3 { font-size: 1rem }
ul { padding-left: 1.2rem }
