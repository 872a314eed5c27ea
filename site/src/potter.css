/* Its height is fixed, so that no control moves as the words come and go. */
.potter { height: var(--potter-height); overflow-y: auto; font-size: 0.95rem; line-height: 1.3 }
p { margin: 0 }
