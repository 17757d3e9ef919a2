@import "stet/look";

@palette { color: #ff7418; gray: cool }

:root {
  --cone: #ff7418;
  --road-yellow: #ffc824;
  --ink: #1b1d23;
  --panel-width: 17rem;
  /* The road is as large as it can be without the page scrolling. */
  --stage-width: max(36rem, min(100vw - var(--panel-width) - 3rem, (100dvh - 8.5rem) * 1.5));
}

.game {
  display: grid;
  grid-template-columns: var(--stage-width) var(--panel-width);
  justify-content: center;
  gap: 0 1rem;
}

.masthead {
  grid-column: 1 / -1;
  display: flex;
  align-items: center;
  gap: 0.5rem;
  height: 4rem;
}

h1 {
  display: flex;
  align-items: center;
  gap: 0.4em;
  margin: 0 auto 0 0;
  padding: 0.3em 0.7em;
  border-radius: 0.4em;
  outline: 2px solid var(--ink);
  outline-offset: -5px;
  background: var(--cone);
  color: var(--ink);
  font-size: 1.3rem;
  font-weight: 900;
  letter-spacing: 0.03em;
  text-transform: uppercase;
  white-space: nowrap;
}

.stage { overflow: hidden; border-radius: 0.75rem }
.stage:has(:focus-visible) { outline: 2px solid var(--cone); outline-offset: 2px }

.map { position: relative; overflow: clip }
#pointer { position: absolute; scroll-margin: 3rem }

#road { display: block; width: 100%; max-width: none; aspect-ratio: 3 / 2; touch-action: none }
#road.can-grab { cursor: grab }

.panel { display: flex; flex-direction: column; gap: 0.75rem }
.panel section { display: grid; gap: 0.5rem; padding: 0.85rem; border-radius: 0.75rem; background: var(--card); border: 1px solid var(--border) }
.panel header { display: flex; align-items: center; justify-content: space-between; height: 1.25rem }
.panel h2 { margin: 0; color: var(--muted-foreground); font-size: 0.75rem; letter-spacing: 0.08em; text-transform: uppercase }
.panel p { margin: 0; font-size: 0.85rem }

.rack { display: flex; justify-content: space-between; color: var(--cone); font-size: 1.3rem; line-height: 1 }
.rack .out { color: var(--border) }

.under-road { display: flex; align-items: start; gap: 0.75rem; margin-top: 0.5rem }
.hint-line { flex: 1; align-self: center; display: grid }
.hint-line > * { grid-area: 1 / 1 }
#hint { margin: 0; color: var(--muted-foreground); text-align: center }

.notices { display: grid; pointer-events: none }
.notices .toast { margin: 0; padding: 0 0.8rem; border: 0; background: var(--foreground); color: var(--ink); pointer-events: none }

/* On the road, a notice keeps to the lowest part that's in sight. */
.stage + .notices { position: sticky; bottom: 0 }
.stage + .notices .toast { position: absolute; right: 0; bottom: 0; margin: 0.5rem; padding-block: 0.5rem }

.under-road button { flex: none }
.toggle small { width: 2em; color: inherit; font-weight: 800; text-transform: uppercase }
.toggle[aria-pressed=true] { border-color: transparent; background: var(--cone); color: var(--ink) }

.painter {
  display: grid;
  grid-template-columns: auto 1fr;
  grid-template-rows: auto 2.1rem;
  align-items: start;
  gap: 0 0.6rem;
  padding: 0.45rem 0.6rem;
  border: 1px solid var(--border);
  border-radius: 0.5rem;
  text-align: start;
  white-space: normal;
}
.painter svg { grid-row: span 2; align-self: center; font-size: 1.6rem }
.painter small { color: var(--foreground); font-size: 0.8rem; line-height: 1.3 }
.painter[aria-pressed=true] { border-color: currentColor; box-shadow: 0 0 0 1px currentColor }

main { grid-area: 2 / 1; position: relative; min-width: 0 }

.banner {
  position: absolute;
  top: 0.75rem;
  left: 0.75rem;
  margin: 0;
  padding: 0.35rem 0.8rem;
  border-radius: 0.4rem;
  background: var(--road-yellow);
  color: var(--ink);
  font-size: 0.8rem;
  font-weight: 700;
  pointer-events: none;
}

button.go { border-color: transparent; background: var(--cone); color: var(--ink); font-weight: 800 }
button.go:hover { background: #ff8c3f }
button.go, .panel > button { min-height: 2.75rem; font-size: 1rem }

#clock { font-size: 2.4rem; font-weight: 800; font-variant-numeric: tabular-nums; line-height: 1 }
#clock.late, #lost { color: #ff7b70 }
#resemblance { color: var(--road-yellow) }

.figures { display: grid; grid-template-columns: 1fr; gap: 0.15rem; margin: 0 }
.figures div { display: flex; justify-content: space-between; gap: 1rem }
.figures dt { color: var(--muted-foreground); font-weight: 400 }
.figures dd { margin: 0; font-weight: 700; font-variant-numeric: tabular-nums }

.gauge { display: flex; height: 0.5rem; overflow: hidden; border-radius: 0.25rem; background: var(--border) }
.gauge span { background: var(--road-yellow); transition: width 0.6s }
.gauge span + span { background: #ff7b70 }

.paper { border-radius: 0.75rem; background: #faf5e8; color: var(--ink) }
.paper h2 { margin: 0; font-size: 1.9rem; font-weight: 900; line-height: 1.1 }
.paper p { margin: 0 }
.letterhead { color: #8a4a16; font: 700 0.72rem ui-monospace, monospace; letter-spacing: 0.08em; text-transform: uppercase }

.briefing {
  grid-area: 2 / 1 / 3 / -1;
  place-self: start end;
  z-index: 1;
  display: grid;
  align-content: space-between;
  gap: 0.75rem;
  width: 27rem;
  min-height: min(var(--stage-width) / 1.5, 42rem);
  padding: 2.1rem 1.5rem 1.5rem;
  background: repeating-linear-gradient(135deg, var(--cone) 0 14px, var(--ink) 14px 28px) top / 100% 0.75rem no-repeat #faf5e8;
  box-shadow: -0.5rem 0 2rem rgb(0 0 0 / 0.45);
}
.briefing fieldset { display: grid; gap: 0.4rem; margin: 0; padding: 0; border: 0 }

.steps { display: grid; gap: 0.6rem; margin: 0; padding: 0 }
.steps li { display: flex; align-items: center; gap: 0.75rem; margin: 0 }
.steps svg { flex: none; color: #d1500a; font-size: 1.5rem }

.choice { display: flex; align-items: center; gap: 0.75rem; width: 100%; padding: 0.45rem 0.75rem; border: 1px solid #d9d0ba; border-radius: 0.5rem; cursor: pointer }
.choice:has(:checked) { border-color: var(--ink); background: #fff }
.choice small { display: block }
.choice .badge { flex: none; margin-left: auto }

/* All of the picture fits under the masthead, however low the window is. */
.print { max-width: calc((100dvh - 5rem) * 1.5); margin: 0 auto; padding: 0.75rem; border-radius: 0.25rem; background: #fff }
#print { display: block; width: 100%; aspect-ratio: 3 / 2 }
main [role=tablist] { justify-content: center; border: 0; box-shadow: none }

.report { display: flex; flex-direction: column; gap: 1rem; padding: 1.25rem; outline: none; align-self: start; min-height: min(var(--stage-width) / 1.5 + 0.5rem, 42rem) }
.report header { display: flex; align-items: center; justify-content: space-between }
.report h2 { font-size: 3.2rem }
.report h2 small { display: block; font-size: 1rem; font-weight: 700; letter-spacing: 0 }
.report .figures div { padding: 0.4rem 0; border-top: 1px dashed #cfc5ab }
.report footer { display: grid; gap: 0.5rem; margin-top: auto }

.stamp {
  display: grid;
  place-items: center;
  width: 4.5rem;
  height: 4.5rem;
  border: 6px double;
  border-radius: 50%;
  color: #c0362c;
  font-size: 2.4rem;
  font-weight: 900;
  rotate: 12deg;
}
.grade-a, .grade-b { color: #1c7c4a }

@media (prefers-reduced-motion: no-preference) {
  .print { animation: flash 0.9s ease-out }
  .stamp { animation: stamp 0.25s 0.7s ease-in backwards }
}

@keyframes flash { from { filter: brightness(3) saturate(0) } }
@keyframes stamp { from { opacity: 0; scale: 1.8 } }

.help { width: min(38rem, 100vw - 2rem) }
/* This button has the focus, so a help that's too long for the window would open at its end. */
.help button.go { position: sticky; bottom: 0 }
.help .steps { margin-bottom: 1rem }
.help dl.shortcuts { display: grid; grid-template-columns: repeat(auto-fit, minmax(15rem, 1fr)); gap: 0 2rem }

/* In a window that's too narrow for the panel to stand beside the road, the page is one column. */
@media (max-width: 56rem) {
  .game { grid-template-columns: minmax(0, 1fr); padding: 0 0.5rem 1rem }
  h1 { font-size: 0.9rem }
  .masthead { gap: 0; height: 3.5rem }
  .masthead > button span { position: absolute; width: 1px; overflow: hidden; clip-path: inset(50%) }
  .stage { overflow-x: auto }
  .under-road { flex-wrap: wrap; justify-content: center; gap: 0.4rem; margin-bottom: 0.5rem }
  .hint-line { flex-basis: 100%; min-height: 2lh; font-size: 0.85rem }
  .under-road button { min-height: 2.75rem; padding-inline: 0.6rem }
  .briefing { grid-area: 2 / 1; width: 100%; min-height: 0 }
  .game:has(.briefing) main { grid-row: 3; margin-top: 0.75rem }
  .report { min-height: 0; margin-top: 0.75rem }
  .print { padding: 0.35rem }
}

/* On an upright phone the road stays large enough to tap. */
@media (max-width: 44rem) {
  .map { width: 43rem }
}

/* On a phone, held either way, a swipe on the road scrolls instead of dragging a cone. */
@media (max-width: 44rem), (max-height: 30rem) {
  #road { touch-action: manipulation }
}

/* On a tablet it drags, so the road mustn't fill the screen and leave nowhere to swipe. */
@media (any-pointer: coarse) and (44rem < width <= 56rem) and (height > 30rem) {
  main { justify-self: center; width: min(100%, (100dvh - 7rem) * 1.5) }
}
