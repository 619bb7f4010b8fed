.murk { transition: opacity 1s }
.bubble { fill: #ffffff55; stroke: white; stroke-width: 2; animation: rise 5s linear infinite }

@keyframes rise {
  0% { opacity: 0 }
  15%, 85% { opacity: 1 }
  100% { opacity: 0; transform: translateY(-146px) }
}
