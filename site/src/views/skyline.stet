// Kampala's hills at dusk, behind the queue.
import random

data Speck { x: Int, y: Int }

const stars = scatter(seed: 1, count: 60, top: 0, bottom: 230)
const windows = scatter(seed: 2, count: 110, top: 352, bottom: 410)

fn scatter(seed: Int, count: Size, top: Int, bottom: Int) -> List<Speck> {
  var rng = random.new(seed)
  List.filled_by(count, _ => Speck { x: rng.below(1600), y: rng.between(top, bottom) })
}

pub view Skyline() {
  <svg
    class="skyline"
    viewBox="0 0 1600 460"
    preserveAspectRatio="xMidYMax slice"
    aria-hidden="true"
  >
    for i, star in stars key i { <circle class="star" cx={star.x} cy={star.y} r="1.2"/> }
    <path class="moon" d="M800 135a21 21 0 1 0 31 24a23 23 0 0 1-31-24" fill="#fff0c4"/>
    <g fill="#55295c">
      <path d="M0 345q110-10 180-45q70-26 150 5q120 55 260 30q120-45 230-12q130 40 290 8q70-15 130-35q60-12 130 14q110 40 230 20v130h-1600z"/>
      <Mosque/>
      <Cathedral/>
    </g>
    <path
      d="M0 385q150-40 330-5h50v-42h30v20h12v-62h34v70h14v-38h28v55q200 20 380-12q110-14 190 5v-48h26v22h12v-40h32v75q240 20 462-20v95h-1600z"
      fill="#35204e"
    />
    for i, window in windows key i {
      <rect class="window" x={window.x} y={window.y} width="3" height="3"/>
    }
    <path d="M0 420h1600v40h-1600z" fill="#221638"/>
    <BodaBoda/>
    <Palm x={50}/>
    <Palm x={1580}/>
  </svg>
}

view Mosque() {
  <path d="M195 300v-30h14q0-24 25-31l2-10l2 10q25 7 25 31h14v30zM288 300v-78h-4v-6h5v-12l5-14l5 14v12h5v6h-4v78z"/>
}

view Cathedral() {
  <path d="M1230 300v-58l10-10l10 10v24l15-12l15 12v-24l10-10l10 10v58z"/>
}

view Palm(x: Int) {
  <g transform="translate({x} 350)" fill="#171230">
    <path d="M-9 110l5-115h8l5 115z"/>
    for angle in [-25, -62, 8] {
      for side in [1, -1] {
        <path
          transform="scale({side} 1) rotate({angle})"
          d="M0 0q45-42 105 6l-28-3l-3-8l-4 8q-40-6-70-3z"
        />
      }
    }
  </g>
}

view BodaBoda() {
  <g class="boda" fill="#120d26" stroke-linecap="round" stroke-linejoin="round">
    <path d="M58 416l120-8v34z" fill="#ffe9a433"/>
    <g fill="none" stroke="#120d26" stroke-width="5">
      <circle cx="0" cy="436" r="11"/>
      <circle cx="60" cy="436" r="11"/>
      <path d="M-8 420h58l-16 15h-34M60 436l-11-30l-17-9"/>
      <path d="M30 396l-6 20l14 4M11 398l-3 19l13 5" stroke-width="11"/>
    </g>
    <circle cx="33" cy="384" r="7" fill="#e23d2d"/>
    <circle cx="12" cy="386" r="6"/>
    <circle cx="57" cy="416" r="3.5" fill="#fff3c4"/>
  </g>
}
