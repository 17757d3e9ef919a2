@import "stet/look";

@palette { color: #ff7418; gray: cool }

:root {
  --cone: #ff7418;
  --road-yellow: #ffc824;
  --ink: #1b1d23;
  --panel-width: 17rem;
  /* The road is as large as it can be without the page scrolling. */
  --stage-width: max(36rem, min(100vw - var(--panel-width) - 3rem, (100dvh - 8.5rem) * 1.5));
}

.game {
  display: grid;
  grid-template-columns: var(--stage-width) var(--panel-width);
  justify-content: center;
  gap: 0 1rem;
}

.masthead {
  grid-column: 1 / -1;
  display: flex;
  align-items: center;
  gap: 0.5rem;
  height: 4rem;
}

h1 {
  display: flex;
  align-items: center;
  gap: 0.4em;
  margin: 0 auto 0 0;
  padding: 0.3em 0.7em;
  border-radius: 0.4em;
  outline: 2px solid var(--ink);
  outline-offset: -5px;
  background: var(--cone);
  color: var(--ink);
  font-size: 1.3rem;
  font-weight: 900;
  letter-spacing: 0.03em;
  text-transform: uppercase;
  white-space: nowrap;
}

.stage { overflow: hidden; border-radius: 0.75rem }

#road { display: block; width: 100%; max-width: none; aspect-ratio: 3 / 2; touch-action: none }
#road.can-grab { cursor: grab }

.panel { display: flex; flex-direction: column; gap: 0.75rem }
.panel section { display: grid; gap: 0.5rem; padding: 0.85rem; border-radius: 0.75rem; background: var(--card); border: 1px solid var(--border) }
.panel header { display: flex; align-items: center; justify-content: space-between; height: 1.25rem }
.panel h2 { margin: 0; color: var(--muted-foreground); font-size: 0.75rem; letter-spacing: 0.08em; text-transform: uppercase }
.panel p { margin: 0; font-size: 0.85rem }

.rack { display: flex; justify-content: space-between; color: var(--cone); font-size: 1.3rem; line-height: 1 }
.rack .out { color: var(--border) }

#hint { margin: 0.75rem 0 0; color: var(--muted-foreground); text-align: center }

.painter {
  display: grid;
  grid-template-columns: auto 1fr;
  grid-template-rows: auto 2.1rem;
  align-items: start;
  gap: 0 0.6rem;
  padding: 0.45rem 0.6rem;
  border: 1px solid var(--border);
  border-radius: 0.5rem;
  text-align: start;
  white-space: normal;
}
.painter svg { grid-row: span 2; align-self: center; font-size: 1.6rem }
.painter small { color: var(--foreground); font-size: 0.8rem; line-height: 1.3 }
.painter[aria-pressed=true] { border-color: currentColor; box-shadow: 0 0 0 1px currentColor }
