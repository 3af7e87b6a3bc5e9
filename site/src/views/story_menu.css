.choices { display: grid }
.choice { justify-content: start }
