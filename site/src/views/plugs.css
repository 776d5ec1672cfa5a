.plugs { display: block; width: 100%; height: auto; }

.plug { transition: transform 0.5s cubic-bezier(0.6, 0, 0.3, 1); }
.apart .role-sender { transform: translateX(-29px); }
.apart .role-receiver { transform: translateX(29px); }

.body { fill: var(--plug); filter: drop-shadow(0 5px 0 color-mix(in srgb, var(--plug) 55%, black)); }
.boot { fill: color-mix(in srgb, var(--plug) 72%, black); }
.ribs { stroke: #0004; stroke-width: 2.5; stroke-linecap: round; }
.cable { stroke: #45536b; stroke-width: 18; }
.stripe { fill: #ffffff42; }
.stripe.broken { fill: #b3261e; }
.plugs > .stripe.broken { fill: #ff52473d; }

text { fill: #161c27; font-size: 14px; font-weight: 600; dominant-baseline: central; }
.band { fill: #161c27c4; font-size: 12px; font-weight: 400; }
.band.broken, .misfit text { fill: white; }
.pin text { text-anchor: end; }
.spare text { fill: #161c27c4; font-weight: 400; }

.caption {
  fill: var(--plug);
  font-size: 12px;
  letter-spacing: 0.1em;
  text-anchor: middle;
  text-transform: uppercase;
}

.hole { fill: var(--bench); stroke: var(--bench); stroke-width: 3.5; stroke-linejoin: round; }
.metal { fill: #9af0bd; transition: fill 0.5s, transform 0.3s; }
.apart .metal { fill: #dbe2ec; }
.apart .misfit .metal { fill: #ff9c92; }

/* A pin that has no socket is drawn back, where it doesn't keep the plugs from meeting. */
.spare .metal { transform: scaleX(0); }

.signal {
  stroke: #9af0bd;
  stroke-width: 5;
  stroke-linecap: round;
  stroke-dasharray: 2 14;
  animation: flow 0.5s linear 10;
}

.role-sender .signal { animation-direction: reverse; }
.apart .signal { stroke: none; animation: none; }

@keyframes flow { to { stroke-dashoffset: -16; } }

@media (prefers-reduced-motion: reduce) {
  .plug, .metal, .signal { transition: none; animation: none; }
}
