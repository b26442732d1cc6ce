.columns { align-items: start }
.pairs:empty { display: none }
