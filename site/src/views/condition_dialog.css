.basics { display: grid; grid-template-columns: minmax(0, 2fr) minmax(0, 1.4fr) minmax(4.5rem, 0.8fr); gap: 0.75rem; align-items: end }

.steps { display: grid; gap: 0.5rem }
h3 { margin: 0; font-size: 0.875rem }

.step-row { display: flex; flex: 1; flex-wrap: wrap; align-items: center; gap: 0.5rem; font-size: 0.875rem }
.step-row select { width: 6.5rem }
.step-row button { margin-inline-start: auto }
.wait { display: flex; align-items: center; gap: 0.5rem }
