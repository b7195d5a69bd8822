.ballot { display: grid; grid-template-columns: 1fr 1fr; gap: .5rem }
.ballot button { justify-content: space-between; min-height: 3rem }
