@import "stet/look";

@palette { color: #2f7a3d; gray: warm }

:root {
  --radius: 12px;
  --font-size: 16px;
  --font-heading: ui-rounded, "Hiragino Maru Gothic ProN", "Arial Rounded MT Bold", "Trebuchet MS", sans-serif;

  --secondary: light-dark(#fbefc9, #2a2722);
  --accent: light-dark(#f8e9b9, #2f2c26);

  --ink: #46300f;
  --cream: #fff8e4;
  --paper: #fffefa;
  --straw: #efdfb2;
  --sun: #ffc93c;
  --sun-pale: #ffefb8;
  --leaf: #2f7a3d;
  --leaf-pale: #e4f3d6;
  --water: #1d7ba3;
  --water-pale: #dff3fa;
  --clay: #b3441b;
  --clay-pale: #ffe6d6;

  /* It's used for nothing else, so that practice can't be taken for the real thing. */
  --practice: #55409c;
}

/* This keeps a focused control clear of the batch's name and the time bar. */
main :is(input, button, [tabindex]) { scroll-margin-block: 14rem 7rem }

body { margin: 0; padding: 0; background: var(--cream) }
h1, h2, h3 { margin: 0; color: inherit; font-weight: 700 }
h2 { font-size: 1.6rem; line-height: 1.2 }
h3 { display: flex; align-items: center; gap: .45rem; font-size: 1.05rem }
p { margin: 0 }
dialog { color: var(--ink) }
dialog, .toast { overflow-wrap: anywhere }
dialog > :is(h2, p) { margin-bottom: .9rem }
dialog > h2 { font-size: 1.3rem }

/* These are pressed outdoors, with wet fingers. */
:is(.panel, dialog) :is(button:not(table *, nav *), .input, input[type^=date]) { min-height: 2.75rem }
button:not(.primary, .ghost, .danger, [role=tab], table *, nav *, .toast *) { border: 1px solid #d9bf78 }
.calling button:not(.primary, .ghost, :hover) { background: var(--paper) }
.input { align-items: center; padding-right: .7rem }

/* Each step has its picture on one side, and its work on the other. */
.step { display: grid; grid-template-columns: minmax(0, 5fr) minmax(0, 6.5fr); gap: 1.25rem; align-items: start }
.work { display: grid; grid-template-columns: minmax(0, 1fr); gap: .9rem }
.work:focus, h2:focus { outline: none }
.work > hgroup { display: grid; gap: .35rem }

.panel, .picture { background: var(--paper); border: 2px solid var(--straw); border-radius: 20px }
.panel { display: grid; grid-template-columns: minmax(0, 1fr); gap: .65rem; align-content: start; padding: 1rem 1.15rem }
.panel > header { display: flex; flex-wrap: wrap; align-items: center; justify-content: space-between; gap: .3rem 1rem }
.panel.calling { border-color: var(--sun); background: var(--sun-pale) }
.picture { margin: 0; overflow: hidden }
.picture figcaption { display: grid; gap: .55rem; margin: 0; padding: .9rem 1.15rem 1.1rem; color: inherit; font-size: 1rem }

/* A large checkbox, with a title and a line of detail beside it. */
.tick { display: grid; flex: 1 1 16rem; grid-template-columns: auto 1fr; gap: .15rem .9rem; width: auto; margin: 0; font-size: 1rem; font-weight: 400; cursor: pointer }
.tick > input { grid-area: 1 / 1 / 3 / 2; align-self: center; width: 1.6rem; height: 1.6rem; margin: 0 }
.tick > :is(strong, span) { grid-column: 2 }
.tick > strong { font: 700 1.05rem var(--font-heading) }

progress { appearance: none; display: block; width: 100%; height: .85rem; overflow: hidden; border: 0; border-radius: 1rem; background: #f1e6c6 }
progress::-webkit-progress-bar { height: 100%; background: none }
progress::-webkit-progress-value { border-radius: 1rem; background: var(--bar, #f5ab18) }
progress::-moz-progress-bar { border-radius: 1rem; background: var(--bar, #f5ab18) }

.figure { font: 700 2.2rem/1.1 var(--font-heading); font-variant-numeric: tabular-nums }
.hint { color: var(--muted-foreground); font-size: .9rem }
.problem { color: var(--clay); font-weight: 600 }
.onward { justify-self: start; min-height: 3rem; padding-inline: 1.4rem }

.toasts { --toasts-inset: auto 1rem 6.5rem auto }

@media (max-width: 820px) {
  .step { grid-template-columns: minmax(0, 1fr); gap: .9rem; max-width: 36rem; margin-inline: auto }
  h2 { font-size: 1.35rem }
}

@media (prefers-reduced-motion: reduce) {
  * { animation: none !important; transition: none !important }
}
