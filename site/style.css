@import "stet/look";

@palette { color: #7a4fd6 }

body { margin: 0; background: #101c4a }

main { position: fixed; inset: 0; overflow: hidden }

canvas { display: block; width: 100%; height: 100%; touch-action: none }
