.stork { position: relative; flex: none; width: 5.5rem; }
.fed .head { transform-origin: 52px 48px; animation: gulp 1s 0.3s; }

@keyframes gulp { 25% { rotate: -30deg; } 60%, 75% { rotate: 50deg; } }

@media (width < 64rem) {
  .stork { width: 2.2rem; }
}

@media (width < 40rem) {
  .stork { width: 1.5rem; }
}
