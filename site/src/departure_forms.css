form.card { max-width: none; overflow-wrap: anywhere }
.field-row { display: grid; grid-template-columns: repeat(auto-fit, minmax(8.5rem, 1fr)); gap: 1rem; align-items: start }

/* This leaves room for a label, so that the button lines up with the fields. */
.field-row > button { margin-top: calc(1lh + 0.375rem) }
