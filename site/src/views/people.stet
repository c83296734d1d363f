// The driver and the travelers. Each is drawn with their feet at (0, 0).
import ./cast { Look }
import ./marker { Marker }

pub view Driver(sign: Str, is_raised: Bool) {
  <g class="driver" class.raised={is_raised}>
    <ellipse class="shadow" rx="48" ry="6"/>
    <path class="trousers" d="M-22-70H22V-6h7v6H4V-50h-8V0h-25v-6h7Z"/>
    <path class="uniform" d="M-32-58V-118q0-22 24-24h16q24 2 24 24V-58Z"/>
    <path fill="white" d="M-11-142h22L0-112Z"/>
    <path fill="#b3362b" d="M-3-139h6l2 18L0-112l-5-9Z"/>
    <path
      class="arms"
      d={
        if is_raised {
          "M-27-128L-56-160L-62-216M27-128L56-160L62-216"
        } else {
          "M-27-128L-56-100L-62-56M27-128L56-100L62-56"
        }
      }
    />
    <g transform="translate(0 -164)">
      <circle r="24" fill="#d9a074"/>
      <path class="uniform" d="M-24-10L-29-27Q0-42 29-27L24-10Z"/>
      <path fill="#11141c" d="M-24-13H24L36-6H-24Z"/>
      <circle fill="#ffc933" cx="5" cy="-23" r="4"/>
      <circle cx="-2" cy="2" r="2.4"/>
      <circle cx="14" cy="2" r="2.4"/>
      <path class="line" d="M1 13q5 3 10 0"/>
    </g>
    <g class="placard">
      <rect class="cardboard" x="-132" y="-38" width="264" height="76" rx="5"/>
      <Marker text={sign} width={236.0} height={42.0}/>
      for side in [-1, 1] {
        <ellipse cx={side * 62} cy="38" rx="10" ry="8" fill="#d9a074"/>
      }
    </g>
  </g>
}

pub view Traveler(look: Look, is_met: Bool) {
  <g class="traveler" class.met={is_met}>
    <ellipse class="shadow" cx="8" rx="46" ry="5"/>
    <path class="trousers" d="M-18-56H18V0H-1v-5h5V-38h-8V0h-20v-5h6Z"/>
    <path class="line" d="M34-44V-70H44V-44"/>
    <rect x="26" y="-46" width="27" height="43" rx="5" fill="#6b5444"/>
    <path class="straps" d="M34-46V-3M45-46V-3"/>
    <path fill={look.coat} d="M-29-42L-25-106q1-18 18-20h14q17 2 18 20L29-42Z"/>
    <path class="seams" d="M-10-126L0-104L10-126M0-104V-42"/>
    <path class="sleeve" stroke={look.coat} d="M21-113L37-76"/>
    <circle cx="39" cy="-70" r="6" fill={look.skin}/>
    <g class="waving-arm">
      <path class="sleeve" stroke={look.coat} d="M-21-113L-32-74"/>
      <circle cx="-33" cy="-67" r="6" fill={look.skin}/>
    </g>
    <g transform="translate(0 -146)"><Head look={look} is_smiling={is_met}/></g>
  </g>
}

// A traveler's head, as an icon beside text.
pub view Portrait(look: Look) {
  <svg
    class="portrait"
    viewBox="-36 -41 72 72"
    aria-hidden="true"
    style.background-color={look.coat}
  >
    <Head look={look} is_smiling={false}/>
  </svg>
}

view Head(look: Look, is_smiling: Bool) {
  <circle cx="2" cy="-3" r="24" fill={look.hair}/>
  <path fill={look.skin} d="M-22 0Q-22-13-12-17Q6-10 20-9A22 22 0 1 1-22 0Z"/>
  <Accessory look={look}/>
  if is_smiling {
    <path class="line" d="M-15 2q3-5 6 0M1 2q3-5 6 0"/>
    <path fill="white" d="M-11 9H4Q-3 21-11 9Z"/>
  } else {
    <circle cx="-12" cy="1" r="2.2"/>
    <circle cx="4" cy="1" r="2.2"/>
    <path class="line" d="M-16-5h7M0-7q4-4 8-1M-9 13l9-1"/>
  }
}

view Accessory(look: Look) {
  match look {
    :bowler => <path fill="#23252d" d="M-29-16h9a21 23 0 0 1 42 0h9q0 5-6 5H-23q-6 0-6-5Z"/>
    :glasses => <path class="line" d="M-5 1a7 7 0 1 0 0 .1h2a7 7 0 1 1 0 .1M11 0l11-3"/>
    :beret => <path fill="#a3263c" d="M-23-15Q-22-33 2-32l1-6h3v6Q34-28 32-10Q4-22-23-15Z"/>
    :beard => <path fill={look.hair} d="M-22 2Q-14 10-4 6Q12 11 22-2Q24 30-4 32Q-22 26-22 2Z"/>
    :headphones => {
      <path class="headband" d="M-24-2a25 27 0 0 1 50 0"/>
      <path fill="#f1f1f4" d="M-28-4q0-4 6-4V10q-6 0-6-4ZM19-8h5q6 0 6 6v7q0 6-6 6h-5Z"/>
    }
    :sun_hat => {
      <path fill="#efd28a" d="M-38-9Q-30-16-19-18Q-18-35 1-35T21-18Q32-16 40-9Q0-16-38-9Z"/>
      <path fill="#d1495b" d="M-19-22H21v5H-19Z"/>
    }
  }
}
