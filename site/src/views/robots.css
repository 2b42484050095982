.body { transition: translate 0.7s, rotate 0.7s cubic-bezier(0.3, 1.6, 0.5, 1) }

.shadow { fill: #0003 }
.oil { fill: #231f2e }
.shirt { fill: var(--team) }
.metal { fill: #d5dde6 }
.boot, .visor { fill: #1b2433 }
.emblem { fill: white }
.paper { fill: #fffbea; stroke: #8d8776; stroke-width: 0.6 }
.cap { fill: #f5b301 }
.trophy { fill: #ffd23f }

.limb, .aerial, .eyes, .print, .handles {
  fill: none;
  stroke-linecap: round;
  stroke-linejoin: round;
}

.limb { stroke: #aab6c4; stroke-width: 5 }
.aerial { stroke: #8594a6; stroke-width: 2 }
.print { stroke: #5d594d; stroke-width: 1.3 }
.eyes { stroke: #ff8f80; stroke-width: 1.7 }
.awake { stroke: #7dffc4; stroke-width: 2 }
.handles { stroke: #ffd23f; stroke-width: 2 }
.kicking { transform-origin: 7px -23px }

@media (prefers-reduced-motion: no-preference) {
  .dazed .kicking { animation: twitch 5s infinite }
  .team-1 .kicking, .team-4 .kicking { animation-delay: 1.4s }
  .team-2 .kicking, .team-5 .kicking { animation-delay: 2.9s }
  .champion .body { animation: hop 0.45s 0.7s 12 alternate ease-out }
}

@keyframes twitch {
  4%, 12% { rotate: -32deg }
  0%, 8%, 16% { rotate: 0deg }
}

@keyframes hop {
  to { transform: translateY(-9px) }
}
