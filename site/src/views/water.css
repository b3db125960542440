.water { fill: var(--water) }
rect.water { shape-rendering: crispEdges }
.surface { stroke: #ffffff80; stroke-width: 1.5 }
.jet { fill: none; stroke: white; stroke-width: 1.5; stroke-linecap: round; stroke-dasharray: 11 7 }
.churn circle { fill: white; opacity: 0.6 }

@media screen and (prefers-reduced-motion: no-preference) {
  .jet { animation: run linear infinite }
  .churn circle { animation: rise 1.8s ease-in infinite }
}

@keyframes run { to { stroke-dashoffset: -36 } }
@keyframes rise {
  from { opacity: 0; transform: translate(3px, 4px) }
  40% { opacity: 0.8 }
  to { opacity: 0; transform: translate(-3px, -5px) }
}
