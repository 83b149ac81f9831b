.settings { --column-width: 22rem; align-items: start }
.rest-days { display: grid; grid-template-columns: repeat(auto-fill, minmax(7.5rem, 1fr)) }
