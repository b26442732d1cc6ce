form { max-width: none }
.columns { align-items: start }
.card { --gap: 1.25rem }
.heaps { align-items: start }
.heaps > div { flex: 0 0 4.5rem }
.takes { display: grid; grid-template-columns: repeat(10, minmax(0, 3rem)); gap: .4rem }
.rule { text-align: center }

@media (max-width: 40rem) {
  .takes { grid-template-columns: repeat(5, minmax(0, 1fr)) }
}
