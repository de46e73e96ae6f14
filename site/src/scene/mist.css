.spray { fill: #dff3ff; opacity: 0.4; filter: blur(5px) }
.nozzle path { fill: none; stroke: #7d8a92; stroke-width: 4 }
.nozzle circle { fill: #3b9bdc; stroke: white; stroke-width: 1.5 }
.nozzle.shut circle { fill: #d3302a }
.droplets circle { fill: white; stroke: #6db8e8; stroke-width: 0.8 }

@media (prefers-reduced-motion: no-preference) {
  .droplets { animation: settle 0.8s ease-out }
}

@keyframes settle {
  from { opacity: 0; translate: 0 -16px }
}
