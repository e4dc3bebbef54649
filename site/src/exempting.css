.agreed { display: grid; overflow-wrap: anywhere }
.agreed, .settling, .settling > * { margin-block: 0 }
