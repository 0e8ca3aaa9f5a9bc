@media (width > 56rem) and (height >= 34rem) {
  .back { display: none }
}
