.task { display: grid; gap: 0.5rem }
.task h2 { margin: 0 }
.step { display: grid; gap: 0.5rem; margin: 0; overflow-wrap: anywhere }
.step h3 { margin: 0.6rem 0 0; font-size: 1rem; font-weight: 500 }

@media (min-width: 48rem) {
  .step { grid-template-columns: minmax(0, 3fr) repeat(3, minmax(0, 4fr)) }
}
