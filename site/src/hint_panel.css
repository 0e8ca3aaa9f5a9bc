.hint { display: grid; gap: 0.6rem }
