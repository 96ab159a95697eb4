.stats { grid-template-columns: repeat(auto-fit, minmax(8rem, 1fr)) }
.reasons { max-width: 24rem }
