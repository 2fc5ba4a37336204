/* A night in miniature, which is darkest at midnight. */
.strip { position: relative; width: clamp(11rem, 24vw, 20rem); height: 1.4rem; overflow: hidden; pointer-events: none; border-radius: 5px; background: linear-gradient(to right, #4a5594, #15153a 35% 65%, #4a5594); print-color-adjust: exact }
.strip > div { position: absolute; min-width: 2px }
.paid { inset-block: 55% 15%; background: var(--paid) }
.work { inset-block: 15% 52%; background: var(--work) }
