/* This is pressed in the dark, with cold hands. */
.record, .just-recorded { min-height: 3.25rem; font-size: 1.1rem; font-weight: 650 }
.record { width: 100%; height: auto; white-space: normal }
.just-recorded { display: flex; gap: 0.5rem; align-items: center; justify-content: center; margin: 0; padding: 0.5rem 1rem; border-radius: var(--radius); background: var(--success-soft); color: var(--success) }
.just-recorded .aside { white-space: nowrap }
.nearest { display: grid; gap: 0.4rem }
.nearest > p { margin: 0 }
