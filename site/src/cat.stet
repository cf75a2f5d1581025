// The cat sleeps in the one corner that's always dry, and wakes for the music.
pub view Cat(is_awake: Bool) {
  <svg viewBox="0 0 100 100" aria-hidden="true">
    <ellipse class="cushion" cx="52" cy="79" rx="42" ry="11"/>
    <path class="fur" d="M28 78C24 40 88 32 88 66q0 13-14 13z"/>
    <path class="stripes" d="M60 45q4 5 3 11M70 45q4 6 2 12M79 50q2 5 0 10"/>
    <path class="tail" d="M85 70q0 12-33 10"/>
    <path class="face" d="M17 58V40l12 9q5-1 10 0l12-9v18c7 26-41 26-34 0z"/>
    if is_awake {
      <path class="open-eyes" d="M27 61v1M41 61v1"/>
      <path class="lines" d="M27 60v3M41 60v3"/>
    } else {
      <path class="lines" d="M23 62q4 4 8 0M37 62q4 4 8 0"/>
    }
    <path class="nose" d="M31.5 68h5L34 71z"/>
  </svg>
}
