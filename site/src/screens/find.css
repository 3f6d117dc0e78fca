.welcome { margin-top: 1rem; text-align: center }
.welcome h1 { font-size: clamp(1.8rem, 5vw, 2.7rem) }
.welcome p { margin-inline: auto; font-size: 1.05rem }
