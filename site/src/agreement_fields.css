.terms-fields { display: grid; gap: 1rem 1.5rem; grid-template-columns: repeat(auto-fit, minmax(13rem, 1fr)) }
.schedule-fields { display: grid; gap: 0.75rem; grid-template-columns: repeat(auto-fit, minmax(5.5rem, 1fr)) }
