.rocker { display: flex; flex-wrap: wrap; align-items: center; gap: 0.6rem 1.25rem; scroll-margin-top: var(--room-for-jar) }
.rocker > button { min-width: 6.25rem }
.rocker > .primary { min-width: 9.75rem }

.tilt { display: flex; flex: 1 1 11rem; align-items: center; gap: 0.6rem; color: var(--faded); font-size: 0.85rem }
.tilt :global(input) { flex: 1; min-width: 0 }

@media (max-width: 36rem) {
  .rocker > .primary { flex: 1 }
  .tilt { flex-basis: 100%; order: 1 }
}
