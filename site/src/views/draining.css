.answers { display: grid; gap: .5rem }
