.choices { display: grid }
.choice { justify-content: start }
.question { white-space: normal }
