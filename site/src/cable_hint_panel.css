.cable-hint { scroll-margin: 0.8rem }
.cable-hint p { padding-top: 0.6rem; font-weight: 600 }
