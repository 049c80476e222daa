@import "stet/look";

@palette { color: #e8873a; gray: warm }

:root {
  --font-size: 14px;
  --font-heading: Georgia, "Iowan Old Style", "Times New Roman", serif;
}

/* This is the color of the room in draw/machine.stet. */
html, body { background: #171311; }

main {
  display: grid;
  grid-template: "title stage right" auto "left stage right" minmax(0, 1fr) / 300px minmax(0, 1fr) 300px;
  height: 100dvh;
  max-width: calc(100dvh + 680px);
  margin: 0 auto;
  background: none;
}

header { grid-area: title; padding: 22px 20px 8px; }
h1 { margin: 0; font-size: 26px; font-weight: 400; color: #f6e3c8; }
h2 { margin: 0; font-size: 18px; font-weight: 400; color: #f6e3c8; }
header p { margin: 4px 0 0; color: var(--muted-foreground); }

.stage { grid-area: stage; position: relative; }
.stage canvas, .stage svg { position: absolute; inset: 0; width: 100%; height: 100%; }
.stage canvas { touch-action: none; cursor: crosshair; outline: none; }
.stage svg { overflow: visible; pointer-events: none; fill: #f6e3c8; }
.brush { fill: #fff2; stroke: #fffc; stroke-width: 0.12; }
.cross { stroke: white; stroke-width: 0.2; filter: drop-shadow(0 0 0.25px black); }
.cross.down { stroke: #46c6e6; stroke-width: 0.4; }
.limit { stroke: #fff4; stroke-width: 0.1; stroke-dasharray: 0.5 0.7; }
.handle { fill: none; stroke: #fff9; stroke-width: 0.22; filter: drop-shadow(0 0 0.2px black); }
.handle circle { fill: #12333d; }
.handle.chosen { stroke: white; }
.handle.chosen circle { fill: #46c6e6; }
.stage .alert { position: absolute; inset: 40% 10% auto; }

.panel { position: relative; padding: 0 20px 20px; overflow-y: auto; }
.panel.left { grid-area: left; }
.panel section { display: grid; gap: 12px; margin-top: 16px; padding-top: 16px; border-top: 1px solid #33291f; }
.panel.left section:first-child { margin-top: 8px; }

.slider { display: grid; grid-template-columns: 1fr auto; gap: 4px; }
.slider input { grid-column: 1 / -1; width: 100%; }
.slider span { grid-area: 1 / 1; }
.slider output { grid-area: 1 / 2; font-variant-numeric: tabular-nums; color: #f6e3c8; }
.choice { display: grid; gap: 6px; font-weight: 500; }
.segmented { display: flex; width: 100%; }
.segmented button { flex: 1 1 auto; padding-inline: 6px; }
.buttons { display: flex; gap: 4px; }
.roasting { flex-wrap: wrap; justify-content: end; }
.roasting .primary { flex: 1 1 10em; }
.steering { display: flex; justify-content: space-between; align-items: center; min-height: 28px; }
.designs { display: grid; grid-template-columns: repeat(3, 1fr); gap: 6px; }
.tools button { flex: 1; flex-direction: column; gap: 3px; height: auto; padding: 7px 0 5px; font-size: 12px; }
.hint { min-height: 3em; margin: -4px 0 -6px; font-size: 12.5px; color: var(--muted-foreground); }
.jet { display: grid; grid-template-columns: 1fr 1fr; gap: 6px 14px; }
button.icon[aria-pressed=true] { background: #4a2f18; color: #ffb661; }

.points { margin: 0; padding: 0; list-style: none; outline: none; }
.points li { display: flex; gap: 4px; margin: 0; }
.point { display: grid; flex: 1; grid-template-columns: repeat(3, 1fr); text-align: right; font-variant-numeric: tabular-nums; }
.point :first-child { text-align: left; }
.point[aria-pressed=true] { background: #4a2f18; color: #ffb661; }
.dials { display: grid; grid-template-columns: 1fr 4.4em auto; align-items: center; gap: 2px 6px; }
.dials [type=range] { grid-column: 1 / -1; margin-bottom: 4px; }
.dials input, .adder input { width: 100%; min-width: 0; text-align: right; font-variant-numeric: tabular-nums; }
.adder, .adder label { display: flex; justify-content: space-between; align-items: center; gap: 8px; white-space: nowrap; }
.adder > * { align-self: center; margin: 0; }
.adder input { width: 4.4em; }

.panel.right { grid-area: right; }
.panel.right section:first-child { margin-top: 0; padding-top: 26px; border-top: 0; }
.heading { display: flex; justify-content: space-between; align-items: center; }
.heading [role=timer] { font-size: 18px; font-variant-numeric: tabular-nums; color: #f6e3c8; }
.advice { display: grid; align-content: center; align-items: center; gap: 2px 12px; min-height: 6.2em; padding: 8px 12px; border-radius: 8px; background: #241d18; }
.advice.urgent { background: #4a1a12; color: #ffd2bd; }
.advice:has(.score) { grid-template-columns: auto 1fr; }
.advice small { grid-column: 1 / -1; font-size: 11.5px; color: var(--muted-foreground); }
.score { font: 36px/1 var(--font-heading); color: #ffb661; }
.figures { display: grid; grid-template-columns: repeat(3, 1fr); gap: 10px 6px; margin: 0; }
.figures dt { font-size: 12px; font-weight: 400; color: var(--muted-foreground); }
.figures dd { margin: 0; font-size: 19px; font-variant-numeric: tabular-nums; }

figure { margin: 0; }
figcaption { display: flex; justify-content: space-between; align-items: baseline; margin: 0 0 6px; font-size: 13px; color: inherit; }
figcaption small { font-size: 11px; color: var(--muted-foreground); }
figure svg { display: block; width: 100%; border-radius: 8px; background: #241d18; }
figure line { stroke: #57483b; stroke-dasharray: 2 3; }
figure text { font-size: 9.5px; fill: #ab9c8d; }
figure polyline { fill: none; stroke-width: 2; stroke-linejoin: round; }
figure .band { fill: #e8873a55; }
figure .middle { stroke: #ffb661; }
.curve text { font-size: 11px; }
.axis line { stroke: #33291f; stroke-dasharray: none; }
.crack line { stroke: #f6e3c8; stroke-dasharray: none; }
.crack text { fill: #f6e3c8; }
.strip.heat { color: #ff8a70; }
.strip.blower { color: #8fd6a8; }
.strip .title { fill: currentColor; }
.strip polyline { stroke: currentColor; }
.strip .coming { stroke-width: 1.3; stroke-dasharray: 4 3; }
.strip .faint { opacity: 0.45; }
.key { margin: 6px 0 0; font-size: 12px; color: var(--muted-foreground); }
polyline.compared { stroke: #b9a2f5; stroke-width: 3.5; opacity: 0.7; }
.key.compared { color: #b9a2f5; }
polyline.followed { stroke: #89edff; stroke-width: 1.5; }
p.followed { margin: 6px 0 0; font-size: 12.5px; font-variant-numeric: tabular-nums; color: #89edff; }
figure .linen { background: #e6dcc8; }
.linen line { stroke: #a8987e; }
.linen text { fill: #5c4d3e; }
.linen .goal { fill: #9c3406; font-weight: 700; }

/* Each of the table's rows is a small card, with its figures three abreast. */
.log tbody tr { display: grid; grid-template-columns: repeat(3, 1fr); gap: 6px; padding: 12px 0; background: none; --row-background: transparent; font-variant-numeric: tabular-nums; }
.log tr::before, .log tr::after { content: none; }
.log td { display: block; order: 0; align-self: start; grid-area: auto; width: auto; margin: 0; padding: 0; line-height: 1.4; white-space: normal; }
.log td::before { display: block; position: static; float: none; width: auto; margin: 0; padding: 0; font-size: 12px; line-height: 1.5; }
.log td:nth-child(-n+3) { font-size: 17px; font-weight: 400; color: #f6e3c8; }
.log td:first-child:not([colspan])::before { content: "Batch"; color: var(--muted-foreground); }
.log td:is([colspan], :nth-child(4), :last-child) { grid-column: 1 / -1; font-size: inherit; }
.log td:is(:nth-child(4), :last-child)::before { content: none; }
.log button { flex: 1; }
.log button[aria-pressed=true] { background: #3b3057; color: #d9ccff; }
.log em { display: block; font-size: 12.5px; color: #ffb661; }

@media (max-width: 980px) {
  main { grid-template: "title title" auto "stage stage" auto "left right" auto / 1fr 1fr; height: auto; max-width: none; }
  header { padding: 12px 20px 4px; }
  .stage { height: min(112vw, 82dvh); }
}

@media (max-width: 620px) {
  main { grid-template: "title" "stage" "advice" "left" "heading" "figures" "charts" "log" / minmax(0, 1fr); }

  /* The advice leaves its panel, and the machine leaves room for it and for the two sliders. */
  .panel.right, .panel.right section:first-child { display: contents; }
  .stage { height: min(112vw, 82dvh, max(100dvh - 300px, 300px)); }
  header { padding: 6px 20px 0; }
  .advice { grid-area: advice; min-height: 5.5em; margin: 4px 20px 0; }
  .panel.left section:first-child { gap: 8px; margin-top: 0; padding-top: 8px; border-top: 0; }

  /* The buttons stay in one row, so that none is pushed off the first screen. */
  .roasting { flex-wrap: nowrap; }
  .roasting > button { padding-inline: 8px; }
  .roasting .primary { padding-inline: 4px; line-height: 1.1; white-space: normal; }

  .panel.right .heading { grid-area: heading; margin: 26px 20px 12px; }
  .figures { grid-area: figures; margin: 0 20px; }
  .panel.right [aria-label=Charts] { grid-area: charts; margin: 16px 20px 0; }
  .panel.right .log { grid-area: log; margin: 16px 20px 20px; }
}
