.profile {
  display: flex; align-items: end; gap: 2px; height: 4.5rem; padding: 0.4rem 0.5rem 0;
  background: var(--sky); border-bottom: 0.4rem solid var(--sand); border-radius: 0.5rem;
}
.profile > div {
  flex-basis: 0; border-top: 3px solid var(--primary); border-radius: 3px 3px 0 0;
  background: color-mix(in oklab, var(--primary) 28%, transparent);
}
.profile > .stop {
  min-width: 0.5rem; height: 0.7rem; border: 0; border-radius: 0.7rem 0.7rem 0 0; background: var(--sand);
}
