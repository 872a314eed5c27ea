/* Its height is fixed, so that no control moves as the words come and go. */
.potter {
  position: relative;
  display: grid;
  align-content: safe center;
  box-sizing: border-box;
  height: var(--potter-height);
  padding: 0.25rem 0.7rem;
  overflow-y: auto;
  border: 1px solid var(--rule);
  border-radius: 0.5rem;
  font-size: min(0.9rem, 3.6vw);
  line-height: 1.3;
}

.potter.searching { align-content: start; border-color: var(--foam); background: #9be3de12 }

h2 { color: var(--foam) }
p { margin: 0 }
.praise { color: var(--gold); font-weight: 600 }
.invitation { color: var(--faded) }
button { position: absolute; top: 0; right: 0; padding: 0.2rem 0.7rem; font-size: 0.8rem }
