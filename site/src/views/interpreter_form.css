#directions, #days-away { font-size: 0.875rem }
.line { display: flex; flex-wrap: wrap; align-items: center; gap: 0.5rem; margin-top: 0.25rem }
.line select { flex: 1 1 7rem; width: auto; min-width: 0 }
.line > input { flex: 1 1 10rem; width: auto; min-width: 0 }
.line label { margin: 0; white-space: nowrap }
.another { justify-self: start }
