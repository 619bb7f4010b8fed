.small-grain { transition: transform 1.4s ease-in-out }
.small-grain:nth-child(3n) { transition-duration: 1.9s }
.small-grain:nth-child(4n) { transition-delay: .25s }

.big-grain { animation: bob 3s ease-in-out infinite alternate }
.swelling { transition: transform 1s cubic-bezier(.3, 1.6, .5, 1) }
.eyes { transform-box: fill-box; transform-origin: center; animation: blink 5s infinite }

@keyframes bob { from { transform: rotate(-2deg) } to { transform: translateY(-6px) rotate(3deg) } }
@keyframes blink { 0%, 95%, 100% { transform: none } 97.5% { transform: scaleY(.1) } }
