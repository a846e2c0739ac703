.portrait { display: block; width: 100%; height: 100% }

circle { vector-effect: non-scaling-stroke; stroke-width: var(--portrait-line, 1px) }

.water { fill: var(--portrait-water, #cfe6ec) }
.flesh { fill: #a583e6 }
.tentacles { fill: none; stroke: #a583e6; stroke-width: 45; stroke-linecap: round }
.shell { fill: #6534c4 }
.whorl { fill: none; stroke: #d9c8ff; stroke-width: 40; stroke-linecap: round }

.bubble { fill: rgb(255 255 255 / 0.8); stroke: var(--bubble-outline) }
.new { fill: var(--gold) }
.popped { fill: rgb(255 111 97 / 0.6); stroke: none }
.adrift { fill: none; stroke: var(--adrift-outline); stroke-dasharray: 3 2.5 }
