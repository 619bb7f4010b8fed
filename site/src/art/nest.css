.shoot { transition: transform 1s }
.steam { animation: waft 2.5s ease-in-out infinite alternate }

@keyframes waft { from { opacity: .85 } to { opacity: .35; transform: translateY(-12px) } }
