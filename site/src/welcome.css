main { display: grid; min-height: 100dvh; grid-template-rows: auto 1fr }
.pitch { display: grid; gap: 1.5rem; align-content: center; padding: clamp(1.5rem, 6vw, 5rem); background: var(--background); color: var(--foreground) }
.name, li { display: flex; gap: 0.75rem; align-items: center; font-size: 1.1rem }
.name { font-weight: 650 }
.slogan { font-size: clamp(1.75rem, 4vw, 3.25rem); font-weight: 750; line-height: 1.1; letter-spacing: -0.03em }
em { display: block; font-style: normal; color: var(--primary-text) }
ul { padding: 0; color: var(--muted-foreground) }
li + li { margin-top: 0.75rem }
.entry { align-content: center; padding: 1.5rem }

@media (min-width: 56rem) {
  main { grid-template: 1fr / 1.2fr 1fr }
}
