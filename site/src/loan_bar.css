.loan-bar { max-width: none; align-items: center }
.loan-bar p { margin-inline-end: auto }
.loan-bar select { flex: 0 1 12rem }
