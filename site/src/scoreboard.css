.scoreboard { display: grid; gap: 1.25rem; padding: clamp(1rem, 3vw, 2rem); border: 1px solid var(--border); border-radius: 16px; background: var(--card); color: var(--foreground) }
.headline { display: flex; flex-wrap: wrap; justify-content: space-between; gap: 1rem 3rem }
dl { display: block; min-width: 0; margin: 0 }
dt { color: var(--primary-text); font-size: 0.8rem; font-weight: 650; letter-spacing: 0.08em; text-transform: uppercase }
dd { margin: 0; overflow-wrap: anywhere }
.value { font-size: clamp(2.1rem, 5.5vw, 3.75rem); font-weight: 750; font-variant-numeric: tabular-nums; letter-spacing: -0.03em; line-height: 1.15 }

.progress { display: grid; gap: 0.6rem; min-width: 0 }
.strip { display: flex; gap: min(3px, 0.3%); height: 0.9rem }
.strip > span { flex-basis: 0; overflow: hidden; border-radius: 3px; background: var(--accent) }
.strip > span > span { display: block; height: 100%; background: var(--chart-1) }
.strip > .missed > span { opacity: 0.45 }
.strip > .under_way { background: var(--input) }
.strip > .under_way > span { background: var(--foreground) }
.captions { display: flex; flex-wrap: wrap; justify-content: space-between; gap: 0.15rem 1.5rem; color: var(--muted-foreground) }
.captions b { color: var(--foreground) }
.captions p { margin: 0 }
