.wood { fill: #e3bd85; stroke: #9a7040; stroke-width: 1; stroke-linejoin: round }
.wood.inside { fill: #b98d57 }
.wood.side { fill: #a67a47 }
.wood.corner { fill: #d2a76b }
.gap { fill: #6d4a26 }
.bottom { fill: #7c5731 }
.false-bottom { fill: #27452f }

/* Tired fruit can still be sold, so its spots are fainter than those in the bin. */
.spots { opacity: 0.4 }
