.stepper { display: grid; gap: 0.375rem; justify-items: start; font-weight: 500 }
.line { display: flex; align-items: center; gap: 0.6rem }
.input { flex: none; width: 7rem; padding-inline: 0.2rem; gap: 0 }
input { min-width: 0; padding-inline: 0; text-align: center; font-weight: 600 }
button { margin: 0 }
