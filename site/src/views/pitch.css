.stadium {
  overflow: hidden;
  background: var(--night);
}

svg {
  display: block;
  width: 100%;
  max-height: 7.5rem;
  overflow: visible;
}

.fan { fill: color-mix(in srgb, var(--team) 24%, #1b3450) }
.fan-eyes { stroke: #ffffff55; stroke-width: 1.8; stroke-linecap: round }
.hoarding { fill: #25405e }
.grass { fill: #2b8c55 }
.mown { fill: #339a60 }
.chalk { fill: none; stroke: #ffffff70; stroke-width: 1.5 }
.net { fill: #ffffff1c }
.mesh { stroke: #ffffff60 }
.posts { fill: none; stroke: white; stroke-width: 3.5; stroke-linejoin: round }
.ball { fill: white }
.patches { fill: #1b2433 }
