// A customer, from the chest up.
import ../people { Person }

const hair = "#1b1210"

pub table Mood | mouth: Literal       | brows: Literal {
  waiting      | "M53 66q7 4 14 0"    | "M45 42q5-3 9-1M66 41q4-2 9 1"
  fed          | "M50 63q10 15 20 0z" | "M45 40q5-3 9-1M66 39q4-2 9 1"
  hungry       | "M53 69q7-6 14 0"    | "M45 44l9-4M66 40l9 4"
}

pub view Portrait(person: Person, mood: Mood) {
  <svg viewBox="0 0 120 124" aria-hidden="true" stroke-linecap="round" stroke-linejoin="round">
    <BehindHead person={person}/>
    <path d="M14 124q0-34 32-39h28q32 5 32 39z" fill={person.shirt}/>
    <path d="M31 112v12M89 112v12" stroke="#0003" stroke-width="2"/>
    <path d="M39 113l7-6 7 6 7-6 7 6 7-6 7 6" fill="none" stroke={person.trim} stroke-width="2.5"/>
    <path d="M44 85q16 26 32 0z" fill={person.trim}/>
    <g fill={person.skin}>
      <path d="M51 70h18v16q-9 12-18 0z"/>
      <path d="M51 72h18v8q-9 6-18 0z" fill="#0003"/>
      <circle cx="37" cy="53" r="5"/>
      <circle cx="83" cy="53" r="5"/>
      <ellipse cx="60" cy="51" rx="23" ry="27"/>
    </g>
    <Face mood={mood}/>
    <OnHead person={person}/>
  </svg>
}

view Face(mood: Mood) {
  <g fill="none" stroke={hair} stroke-width="2">
    <path d={mood.brows}/>
    <path d="M56 58q4 3 8 0" opacity="0.5"/>
    <path
      class="mouth-{mood.name}"
      d={mood.mouth}
      fill={if mood == :fed { "white" } else { "none" }}
    />
    if mood == :fed {
      <path d="M46 50q4-5 8 0M66 50q4-5 8 0"/>
    } else {
      for x in [50, 70] {
        <ellipse cx={x} cy="49" rx="4.5" ry="3.4" fill="#fff6e2" stroke="none"/>
        <circle cx={x} cy="49.4" r="1.4" fill={hair}/>
      }
    }
  </g>
}

view BehindHead(person: Person) {
  match person.headwear {
    :afro => <circle cx="60" cy="39" r="35" fill={hair}/>
    :bun => <circle cx="60" cy="15" r="13" fill={hair}/>
    :braids => {
      <path
        d="M38 36q-9 22-8 44M42 44l-4 38M82 36q9 22 8 44M78 44l4 38"
        fill="none"
        stroke={hair}
        stroke-width="7"
      />
      <path d="M30 81h0M38 83h0M90 81h0M82 83h0" stroke={person.trim} stroke-width="7"/>
    }
    else => {}
  }
}

view OnHead(person: Person) {
  <g fill={person.trim}>
    match person.headwear {
      :cropped => <path d="M37 47q-3-26 23-26t23 26l-5-13q-18-4-36 0z" fill={hair}/>
      :afro | :bun | :braids => {
        <path d="M36 49q-2-28 24-28t24 28q-5-15-24-18q-19 3-24 18z" fill={hair}/>
        <path d="M41 31q19-17 38 0" fill="none" stroke={person.trim} stroke-width="4"/>
        <Earrings/>
      }
      :wrap => {
        <path d="M36 46q-14-28 10-36q8-10 22-5q14-7 15 8q12 10 1 33q-8-13-24-14q-16 1-24 14z"/>
        <path
          d="M35 32q18-20 46-17M46 11q24 4 39 22"
          fill="none"
          stroke={person.shirt}
          stroke-width="3"
        />
        <Earrings/>
      }
      :scarf => <path
        fill-rule="evenodd"
        d="M60 17q-30 0-30 36q0 20 5 32q25 30 50 0q5-12 5-32q0-36-30-36zM60 31q21 2 21 21q-2 25-21 26q-19-1-21-26q0-19 21-21z"
      />
      :kufi => {
        <path d="M38 37l2-18q20-7 40 0l2 18q-22-7-44 0z"/>
        <path
          d="M44 27q16-5 32 0"
          fill="none"
          stroke="white"
          stroke-width="2.5"
          stroke-dasharray="0 5.4"
        />
      }
      :cap => {
        <path d="M36 37q0-22 24-22t24 22z"/>
        <path d="M35 38q30-14 64-1q-2 5-14 2q-25-6-50-1z" fill={person.shirt}/>
      }
      :helmet => {
        <path d="M31 62q-7-50 29-50t29 50q-4 5-8 2v-27q-21-6-42 0v27q-4 3-8-2z"/>
        <path d="M37 23q23-8 46 0l2 10q-25-7-50 0z" fill="#cdeafa"/>
      }
    }
  </g>
}

view Earrings() {
  for x in [36, 84] {
    <circle cx={x} cy="61" r="4" fill="none" stroke="#ffd45e" stroke-width="1.8"/>
  }
}
