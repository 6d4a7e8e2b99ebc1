.expiry { display: flex; flex-wrap: wrap; align-items: end; gap: .5rem 1rem }
.alert { max-width: none; margin: 0 }
