.head, .jaw { transition: rotate 0.45s ease-in-out; }
.head { transform-origin: 8px -78px; rotate: 48deg; }
.jaw { transform-origin: 19px -97px; rotate: -22deg; }
.howling .head, .howling .jaw { rotate: 0deg; }
