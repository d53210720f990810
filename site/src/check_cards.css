.lead { display: flex; flex-wrap: wrap; align-items: center; gap: 1rem 1.25rem }
.lead hgroup { flex: 1 1 13rem }
.lead h2 { font-size: 1.4rem }
.next { display: flex; flex-flow: row wrap; align-items: end; gap: .5rem }
.next button { align-self: end }
