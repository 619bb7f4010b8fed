.scene { display: block; width: 100%; height: auto }
.rays { animation: turn 60s linear infinite }
.clouds { animation: drift 18s ease-in-out infinite alternate }

@keyframes turn { to { transform: rotate(1turn) } }
@keyframes drift { to { transform: translateX(22px) } }
