// The arrivals hall, whose windows show the time of day.
import ../rules/flights { Flight }

pub view Hall(flight: Flight) {
  <g class="hall at-{flight.name}">
    <linearGradient id="sky" x2="0" y2="1">
      <stop offset="0" class="zenith"/>
      <stop offset="1" class="horizon"/>
    </linearGradient>
    <rect width="720" height="240" fill="url(#sky)"/>
    <Sky/>
    <Airfield/>
    <path class="frame" d="M0 0H720V12H0ZM0 214H720V292H0Z"/>
    for pane in 0..=5 {
      <rect class="frame" x={pane * 144 - 4} width="8" height="220"/>
    }
    <rect class="sill" y="212" width="720" height="7"/>
    <rect class="floor" y="292" width="720" height="68"/>
    <path
      class="grout"
      d="M0 312H720M0 338H720M110 292L40 360M235 292L200 360M360 292V360M485 292L520 360M610 292L680 360"
    />
  </g>
}

view Sky() {
  <g class="stars">
    for star in 0..34 {
      <circle
        cx={star * 211 % 720}
        cy={18 + star * star * 37 % 150}
        r={if star % 3 == 0 { 1.4 } else { 0.9 }}
      />
    }
  </g>
  <circle class="sun" r="20"/>
  <g class="clouds">
    <path d="M30 92a14 14 0 0 1 16-14a20 20 0 0 1 38-2a13 13 0 0 1 20 16z"/>
    <path d="M296 132a11 11 0 0 1 14-11a16 16 0 0 1 30-2a11 11 0 0 1 16 13z"/>
    <path d="M612 158a12 12 0 0 1 15-12a18 18 0 0 1 34-2a12 12 0 0 1 18 14z"/>
  </g>
  <g class="plane">
    <path d="M0 0L7 0L16 10H56Q68 11 71 17Q68 21 58 21H14Q6 19 0 0ZM28 17H46L26 31H19Z"/>
  </g>
}

view Airfield() {
  <path class="hills" d="M0 196Q90 168 190 190T400 186T720 180V216H0Z"/>
  <path
    class="buildings"
    d="M0 204H720V216H0ZM296 204L299 170L291 160V152H301V140H303V152H319V160L311 170L314 204ZM20 204V192Q52 176 84 192V204Z"
  />
  for light in 0..20 {
    <circle class="runway-light" cx={12 + light * 37} cy="208" r="1.4"/>
  }
}

// The rope that the travelers stand behind.
pub view Barrier() {
  <g transform="translate(-6 0)">
    <path class="rope" d="M312 290Q378 312 444 290Q510 312 576 290Q642 312 708 290"/>
    for post in 0..4 {
      <path class="post" d="M{309 + post * 132} 286h6v58h9v5h-24v-5h9z"/>
      <circle class="post" cx={312 + post * 132} cy="285" r="6"/>
    }
  </g>
}
