// The marabou stork, which eats whatever nobody ordered.

// Its throat pouch swells with each meal.
pub view Stork(meals: Int) {
  <svg
    class="stork"
    class.fed={meals > 0}
    key={meals}
    viewBox="0 0 100 150"
    role="img"
    aria-label="A marabou stork that has eaten {meals.with_noun("roll", "rolls")}"
  >
    <path d="M58 112l-3 38M70 112l3 38" stroke="#d8d2c8" stroke-width="3"/>
    <path d="M42 56q-9 44 20 62l26 4z" fill="#efe9df"/>
    <path d="M50 48q38-12 46 80q-50-10-46-80z" fill="#4b5268"/>
    <path d="M64 70q6 26 22 44M74 68q7 18 13 32" fill="none" stroke="#7e869e" stroke-width="1.5"/>
    <ellipse cx="53" cy="50" rx="15" ry="8" fill="white"/>
    <g class="head">
      <ellipse cx="42" cy={50 + meals * 4} rx={5 + meals * 2} ry={16 + meals * 4} fill="#de8478"/>
      <path d="M43 26h15l-1 23q-8 5-14 0z" fill="#e8a093"/>
      <circle cx="49" cy="23" r="11" fill="#e8a093"/>
      <path d="M41 19l-39 33l44-20z" fill="#dbc99a"/>
      <path d="M2 52l42-26" stroke="#8d7b4e"/>
      <circle cx="47" cy="21" r="2" fill="#1b1210"/>
      <path d="M43 18h8M50 12l1-5M55 13l3-4" stroke="#6d4a48" stroke-width="1.4"/>
    </g>
  </svg>
}
