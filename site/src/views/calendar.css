.week { display: flex; align-items: center; justify-content: space-between; }
h2 { margin: 0; }
.days { display: grid; gap: 0.4rem; margin-top: 1rem; }
.day { justify-content: space-between; min-height: 2.75rem; }
.day[aria-current="true"] { border-color: var(--egg); }
.standing { margin-left: auto; }
