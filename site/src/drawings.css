.drawing {
  display: block; width: 100%; height: auto; max-width: 28rem; margin-inline: auto;
  fill: none; stroke: currentColor; stroke-width: 1.6; stroke-linecap: round; stroke-linejoin: round;
}
.solid { fill: var(--drawing-paper, var(--card)) }
.inked { fill: currentColor }
.fine { stroke-width: 0.8 }
.axis { stroke-dasharray: 12 4 2 4 }
text { fill: currentColor; stroke: none; font: 700 14px var(--font-heading); text-anchor: middle }

.meat { fill: var(--card); stroke-width: 0.8; transition: fill 0.6s }
.has-meat .meat { fill: var(--meat) }
.mince { stroke: var(--meat); stroke-width: 4.5 }
.mince, .callout { display: none }
.has-meat .mince, .has-callouts .callout { display: inline }
