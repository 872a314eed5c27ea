.ripple { fill: none; stroke: var(--gold); stroke-width: 1.4; stroke-linecap: round }
.foam { fill: var(--water); fill-opacity: 0.25; stroke: var(--foam); stroke-width: 0.8 }
.drop { fill: var(--water) }

@media (prefers-reduced-motion: reduce) {
  .ripple { display: none }
}
