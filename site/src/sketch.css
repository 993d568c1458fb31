.sketch { display: flex; align-items: center; gap: 12px }
.above { width: 160px; height: 96px }
.ahead { width: 76px; height: 96px }

.water { fill: light-dark(#bcd9e6, #27485e) }
.margin { fill: light-dark(#8fb9cf, #3d6a86) }
.pontoon, .seabed { fill: light-dark(#b9a57f, #77694d) }

path {
  fill: var(--slip);
  stroke: var(--ink);
  stroke-linejoin: round;
  vector-effect: non-scaling-stroke;
}

@media (1000px <= width < 1260px), (width < 560px) {
  .sketch { display: none }
}
