svg { display: block; width: 100%; height: 100% }

.fire { transform-origin: 106px 118px; animation: flicker 0.9s ease-in-out infinite alternate }

@keyframes flicker {
  from { transform: scale(1, 0.92) skewX(-3deg) }
  to { transform: scale(0.95, 1.05) skewX(3deg) }
}
