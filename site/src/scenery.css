/* Scenery has a softer line than the things, so that they stand out from it. */
.scenery { stroke: #7b6672; stroke-width: 2.5; stroke-linecap: round; stroke-linejoin: round }
.outlined { stroke: var(--ink); stroke-width: 3 }

.in-hall { --floor: #efcf9f; --wallpaper: #f6e3bd }
.in-lounge { --floor: #cfe0b4; --wallpaper: #b4cfa8 }
.in-kitchen { --floor: #faeed6; --wallpaper: #f5c9a8 }
.in-bedroom { --floor: #e2d3ec; --wallpaper: #c9b6df }
.in-washroom { --floor: #e2f2ec; --wallpaper: #b2dcd3 }

.wallpaper { fill: var(--wallpaper); stroke: none }
.floor { fill: var(--floor); stroke: #35263b26; stroke-width: 1.5 }
.floor.shaded { fill: color-mix(in srgb, var(--floor) 93%, #6b4630) }
.pattern { fill: none; stroke: #35263b12; stroke-width: 2 }
.wall { fill: none; stroke: #54405c; stroke-width: 11 }
