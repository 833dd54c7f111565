.length-field { display: grid; gap: 0.2rem; align-content: start; min-width: 0 }
input { min-width: 0; width: 100% }
small { line-height: 1.25 }
