/* The drawing is a night sky in both the light and the dark look. */
.sky {
  --lane: 3rem;
  display: grid;
  grid-template-columns: auto minmax(0, 1fr);
  gap: 1.25rem;
  margin-inline: 0;
  padding: 4rem 2.25rem 3.5rem 1.25rem;
  border-radius: calc(var(--radius) * 1.75);
  background: var(--sky);
  color: #c8c9ea;
  font-size: .8rem;
  font-variant-numeric: tabular-nums;
  direction: ltr;
  print-color-adjust: exact;
}

.lane-names { display: grid; grid-auto-rows: var(--lane); align-items: center; font-weight: 600 }
.plot, .lane { position: relative }
.lane { height: var(--lane); z-index: 1 }

.bar { position: absolute; inset-block: .5rem; min-width: 3px; display: flex; align-items: center; justify-content: center; border-radius: 5px; color: #14132b; font-weight: 600; white-space: nowrap }
.day { background: linear-gradient(to right, #8b8fb800, #8b8fb8); color: white }
.paid { background: var(--paid); box-shadow: 0 0 0 1px #191842 }
.rest { background: var(--rest); overflow: hidden }
.work { background: var(--work); border-radius: 3px }

/* A callout's number is above it, since the bar is often too thin to hold one. */
.work > span { position: absolute; bottom: 100%; color: var(--work) }
.paid { container-type: inline-size }
@container (width < 4.5rem) { .paid > span { display: none } }

/* Each kind of rate has its own pattern, so that color isn't needed to tell them apart. */
.kind-ordinary { background: var(--paid) }
.kind-late { background: repeating-linear-gradient(135deg, #7cc4ff 0 4px, #14132b 4px 6px) }
.kind-saturday { background: radial-gradient(#14132b 1.4px, #ffb38a 1.9px) 0 0 / 6px 6px }
.kind-sunday { background: repeating-linear-gradient(#ff9dd6 0 4px, #14132b 4px 6px) }
.kind-holiday { background: repeating-conic-gradient(#f4f1a1 0 25%, #14132b 0 50%) 0 0 / 8px 8px }
.rate { border-radius: 0 }
.rate::before { content: ""; position: absolute; inset-block: -.3rem; left: -1px; border-left: 2px solid white }

figcaption { grid-column: 1 / -1; display: grid; gap: 1rem; margin-block: 2.5rem -2rem; color: inherit; font-size: .8rem }
figcaption :is(p, ul, ol, li) { margin: 0; padding: 0; list-style: none }
.key { display: flex; flex-wrap: wrap; gap: .4rem 1.25rem }
.key > li { display: flex; align-items: center; gap: .4rem }
.key .swatch { width: 1.5rem }
.swatch { height: 1rem }
.close-up > ol { display: flex; flex-wrap: wrap; row-gap: .6rem; margin-top: .4rem }
.close-up li { flex-basis: 0; min-width: max-content; display: grid; border-left: 2px solid white }
.close-up li > :not(.swatch) { padding-inline: .35rem }
.close-up strong { margin-top: .2rem; color: white }

.mark { position: absolute; inset-block: -.75rem 0; border-left: 1px solid #ffffff1c }
.mark > span { position: absolute; white-space: nowrap }
.hour > span { top: calc(100% + .3rem); translate: -50% }
.rest-begins { inset-block: 1.5rem; border-left: 1px dotted var(--rest) }
.usual { top: -1.75rem; border-left: 1px dashed #c8c9ea }
.usual > span { right: .4rem }
.due { top: -3.1rem; border-left: 2px solid var(--rest); translate: -2px }
.due > span { right: .5rem }
.due > span, .due-later { color: var(--rest); font-size: .9rem; font-weight: 700 }
.due-later { position: absolute; top: -3.1rem; right: 0; margin: 0; white-space: nowrap }
.now { border-left-color: #ff9db1 }
.now > span { top: calc(100% + 1.5rem); translate: -50%; color: #ff9db1; font-weight: 600 }

@media (max-width: 40rem) {
  .sky { --lane: 2.5rem; gap: .6rem; padding-inline: .75rem 1.25rem; font-size: .7rem }
  .hour:nth-child(even) > span { display: none }
}
