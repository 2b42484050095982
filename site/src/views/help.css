.help { width: 36rem }
h2 { margin: 0 }
h3 { margin: 1rem 0 0; font-size: 1rem }
p, ul { margin: 0.4rem 0 0 }
ul { padding-left: 1.2rem }
