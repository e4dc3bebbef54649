.requests .row { margin-top: 0.5rem }
.requests small { overflow-wrap: anywhere }
