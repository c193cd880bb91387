fieldset { display: grid; gap: 0.4rem; min-width: 0; padding: 0; border: 0 }
form { max-width: none }
legend { margin-bottom: 0.4rem; padding: 0; font-weight: 600 }
small { color: var(--muted-foreground) }

/* Each radio button fills its label unseen, so that the label is a large target for a cold thumb. */
.choices { display: grid; gap: 0.35rem; grid-template-columns: repeat(5, minmax(0, 1fr)) }
.choices label {
  position: relative; display: flex; align-items: center; justify-content: center; min-height: 2.75rem;
  border: 1px solid var(--border); border-radius: 0.6rem; background: var(--muted); font-weight: 500; white-space: nowrap;
}
.choices input { position: absolute; inset: 0; width: 100%; height: 100%; margin: 0; opacity: 0; cursor: pointer }
.choices label:hover { background: var(--sky) }
.choices label:has(:checked) { border-color: var(--primary); background: var(--primary); color: var(--primary-foreground) }
.choices label:has(:focus-visible) { outline: 2px solid var(--ring); outline-offset: 2px }
