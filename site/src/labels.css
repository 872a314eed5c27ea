.labels { opacity: 0; transition: opacity 0.15s }
.labels.shown { opacity: 1; transition: opacity 0.8s 0.6s }

path { fill: none; stroke: var(--cream); stroke-opacity: 0.75; stroke-width: 0.6 }
text { fill: var(--cream); font: italic 11px var(--font-heading) }

@media (max-width: 36rem) {
  text { font-size: 16px }
}
