.due-by { max-width: 12rem }
.planned-day { display: flex; align-items: start; gap: 1rem }
.planned-day > :last-child { display: grid; flex: 1; gap: .5rem; min-width: 0 }
.dayless, .left-out { display: grid; gap: .5rem; margin-top: 1rem }
