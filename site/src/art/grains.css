.small-grain { transition: transform 1.4s ease-in-out }
.small-grain:nth-child(3n) { transition-duration: 1.9s }
.small-grain:nth-child(4n) { transition-delay: .25s }
