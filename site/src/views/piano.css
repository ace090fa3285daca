.piano { display: flex; gap: 0.5rem; margin: 0.5rem 6% 0 8.9% }
.keys { position: relative; flex: 1; height: 5.25rem }

.key {
  position: absolute;
  left: calc(var(--left) * 100% / 28);
  display: grid;
  place-items: end center;
  width: calc(100% / 7 - 2px);
  height: 100%;
  min-height: 0;
  padding: 0 0 0.35rem;
  border: 1px solid light-dark(#d3ccbc, #171614);
  border-radius: 0 0 0.45rem 0.45rem;
  background: light-dark(#fff, #cfcabf);
  color: #57534b;
  font-family: var(--font-heading);
}

.black {
  z-index: 1;
  width: calc(100% / 11);
  height: 60%;
  margin-left: calc(100% / 28 - 100% / 22 - 1px);
  border-color: #171614;
  background: #2a2723;
  color: #b9b3a6;
}

.key:hover { filter: brightness(0.94) }
.key:active { translate: 0 1px }

/* A key that would fit at the cursor is lit in its pitch's color. */
.key span { min-width: 1.6em; border-radius: 1em; font-size: 0.9rem; line-height: 1.6; text-align: center }
.key:not(.would-clash) span { background: var(--pitch-solid); color: var(--on-solid); font-weight: 700 }

.erase { flex-direction: column; gap: 0.2rem; height: auto; padding-inline: 0.7rem; font-size: 0.8rem }

@container (width < 28rem) { .piano { margin-inline: 0 } }
@media print { .piano { display: none } }
