.paintwork { visibility: hidden; opacity: 0; transition: opacity 0.5s, visibility 0.5s }
.paintwork.shown { visibility: visible; opacity: 1 }

.slip { fill: var(--slip); stroke: var(--slip); stroke-width: 5.2; stroke-linejoin: round }
.cream { fill: var(--cream) }
.soot { fill: var(--soot) }
.line, .feather, .dotted { fill: none; stroke: var(--cream); stroke-width: 2.4; stroke-linecap: round }
.feather { stroke: var(--soot) }
.dotted { stroke-width: 4; stroke-dasharray: 0 10 }
