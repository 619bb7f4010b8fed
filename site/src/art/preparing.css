.egg { transform: translate(290px, 336px) rotate(-14deg); transition: transform 1.6s ease-in-out }
.egg.floating { transform: translate(296px, 188px) rotate(8deg) }

.can { transform: translate(102px, 118px) rotate(4deg); transition: transform .5s }
.can.pouring { transform: translate(92px, 84px) rotate(38deg) }
.shower { stroke-dasharray: 10 14; animation: pour .5s linear 20 }

@keyframes pour { to { stroke-dashoffset: -24 } }
