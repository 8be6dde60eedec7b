.skyline {
  position: absolute;
  inset: 0;
  width: 100%;
  height: 100%;
  background: linear-gradient(var(--night) 10%, #3d2465 42%, #a8466a 66%, #f59a4c 82%);
}

.star { fill: #fff8; }
.window { fill: #ffd27a; }
.window:nth-of-type(3n) { fill: #ffd27a66; }
.boda { translate: -200px; animation: ride-past 24s linear infinite; }

@keyframes ride-past { 45%, to { translate: 1700px; } }

@media (width < 64rem) {
  .moon { display: none; }
}
