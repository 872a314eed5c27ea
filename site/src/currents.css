.airways { fill: none; stroke: var(--gold); stroke-width: 1.3; stroke-dasharray: 5 16; stroke-linecap: round }
.airways.inward { stroke: var(--cream) }
.streaks { stroke: var(--foam); stroke-width: 0.9; stroke-dasharray: 8 15; stroke-linecap: round }
.gulp { fill: var(--foam); fill-opacity: 0.45; stroke: #fff; stroke-opacity: 0.8; stroke-width: 0.8 }
.cascade { fill: none; stroke: var(--water); stroke-linejoin: round }
.squeeze { fill: var(--gold) }
