@import "stet/look";
@palette { color: #e2b866; gray: cool }

html, body { height: 100%; overflow: hidden; background: #141c2e; }

/* The field notes have a strip of their own, with room to grow, so that the picture holds still. */
main { --notes: 30px; position: fixed; inset: 0; display: grid; grid-template-rows: 1fr minmax(var(--notes), auto); color: #f6f0e2; font-size: 14px; user-select: none; }
.stage { position: relative; container-type: size; }
canvas { position: absolute; inset: 0; width: 100%; height: 100%; touch-action: none; cursor: crosshair; }
canvas:focus-visible { outline-offset: -2px; }
.crosshair { position: absolute; display: flex; translate: -50% -50%; font-size: 24px; color: white; filter: drop-shadow(0 0 2px black); pointer-events: none; }

/* The controls float in the sky, and let the pointer through everywhere else. They leave a corner for the moon, which is five of the picture's meters wide. */
.overlay { --moon: max(3.9cqw, 5.3cqh); position: absolute; inset: 12px var(--moon) 12px 14px; display: flex; justify-content: space-between; align-items: start; gap: 12px; pointer-events: none; }
.glass { background: rgb(16 24 44 / 0.7); backdrop-filter: blur(8px); border-radius: 10px; }

h1 { text-shadow: 0 1px 2px rgb(8 16 40 / 0.9), 0 0 14px rgb(8 16 40 / 0.7); font: 600 1.5rem/1.2 Georgia, "Times New Roman", serif; letter-spacing: 0; color: white; }
hgroup p { width: fit-content; margin-top: 4px; padding: 2px 10px; color: inherit; }
.unsaved, .behind { background: rgb(122 38 22 / 0.9); }

.toolbar { display: flex; gap: 8px; }
.toolbar > div { display: flex; padding: 3px; pointer-events: auto; }
.toolbar button { padding-inline: 10px; color: inherit; }
.toolbar button[aria-pressed=true] { background: #ecd9ae; color: #241c10; }

.notebook { display: flex; flex-wrap: wrap; place-content: center; gap: 0 22px; padding: 5px 16px; font-size: 13px; font-variant-numeric: tabular-nums; }
.notebook p { margin: 0; }
:is(.mothers, .bachelors) b::before { content: ""; display: inline-block; width: 18px; height: 4px; margin: 0 7px 3px 0; border-radius: 2px; background: var(--trail); }
.mothers { --trail: #f0dcb0; }
.bachelors { --trail: #e0906a; }

/* The diary takes their place. In a wide window it's beside the picture, which would be too low. */
.diary { position: relative; display: grid; grid-template-columns: repeat(auto-fit, minmax(280px, 1fr)); align-content: start; gap: 8px 28px; max-height: 50dvh; padding: 8px 12px; overflow-y: auto; font-size: 13px; line-height: 18px; font-variant-numeric: tabular-nums; }
.diary h2 { margin: 0; font: 600 1.05rem/26px Georgia, "Times New Roman", serif; }
.diary p { margin: 0; }
.diary .close { position: absolute; top: 2px; right: 2px; }
.timeline input { display: block; width: 100%; height: 28px; margin: 0 0 4px; }
.timeline .buttons { display: flex; gap: 4px; }
.timeline .buttons > :last-child { margin-left: auto; }

/* It's inset by half of the slider's thumb, so that each day stands above its page. */
.chart { margin: 0 8px; }
.chart figcaption { display: flex; justify-content: space-between; margin: 0 -8px 2px; font-size: 11px; color: inherit; opacity: 0.8; }
.chart figcaption span { padding-left: 5px; border-left: 6px solid #4d7fb8; }
.chart svg { display: block; width: 100%; height: 52px; overflow: visible; border-block: 1px solid rgb(255 255 255 / 0.15); }
.chart g { fill: var(--trail); stroke: var(--trail); stroke-width: 1.5; }
.chart .changed { stroke: #4d7fb8; stroke-width: 6; }
.chart .shown { stroke: white; stroke-dasharray: 2 2; }

.figures { min-height: 126px; }
.figures span { display: block; opacity: 0.8; }

@media (min-aspect-ratio: 17 / 10) {
  main.reading { grid-template: 100% / 1fr 320px; }
  .diary { max-height: none; }
}

.toasts { --toasts-inset: 150px 8px auto auto; }
.notice { position: fixed; inset: 45% auto auto 50%; translate: -50%; }

dialog { width: 40rem; pointer-events: auto; user-select: text; }
dialog h2 { outline: none; }

@media (max-width: 1200px) {
  main { --notes: 48px; }
}

@container (max-width: 1180px) {
  h1 { font-size: 1.15rem; }
  .toolbar span { display: none; }
}

@media (max-width: 700px) {
  .notebook .detail { display: none; }
}

@container (max-width: 780px) {
  .overlay { inset: 0 8px; display: grid; grid-template: repeat(5, auto) / 100%; align-content: start; gap: 0; }
  hgroup { display: grid; grid-area: 1 / 1 / -1; grid-template-rows: subgrid; gap: 0; }
  h1 { display: flex; align-items: center; min-height: max(var(--moon), 32px); margin-right: var(--moon); }
  hgroup p { grid-row: 3; }
  hgroup .unsaved { grid-row: 4; }
  hgroup .behind { grid-row: 5; }
  .toolbar { grid-area: 2 / 1; flex-wrap: wrap; gap: 4px; }
  .toolbar button { min-width: 0; padding-inline: 6px; }
}

@media (max-width: 420px) {
  main { --notes: 66px; }
}

/* Here the toolbar takes two rows, and a page has no room for buttons that do nothing. */
@container (max-width: 370px) {
  .reading .toolbar [role=group] { display: none; }
}
