.new-ruling { max-width: 44rem; margin-inline: auto }
.term-and-kind { display: grid; grid-template-columns: minmax(0, 1fr) 7rem; align-items: start; gap: 1rem }

@media (max-width: 36rem) {
  .term-and-kind { grid-template-columns: minmax(0, 1fr) }
}
