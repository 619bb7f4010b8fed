.buttons { display: flex; flex-wrap: wrap; gap: .3rem }
small { white-space: normal }
