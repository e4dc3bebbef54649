.requests .row { margin-top: 0.5rem }
.agreed { display: grid; overflow-wrap: anywhere }
.agreed, .settling, .settling > * { margin-block: 0 }
