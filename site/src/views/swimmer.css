@media screen and (prefers-reduced-motion: no-preference) {
  .sway { animation: sway 0.45s ease-in-out infinite alternate }
}

@keyframes sway {
  from { transform: translateX(-1.5px) skewY(-2.5deg) }
  to { transform: skewY(2.5deg) }
}
