.requests .row { margin-top: 0.5rem }
