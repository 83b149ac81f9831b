// What a visitor sees: what the book is for, and the form to sign in.
import ./sign_in { SignInForm }

pub view Welcome() {
  <main class="welcome">
    <div class="about">
      <h1>"The Plucking Crew's Rounds"</h1>
      <p>
        "See when your tea will be ready, reserve a day with the cooperative's crew, and have it picked before the leaf turns coarse."
      </p>
    </div>
    <SignInForm/>
    <TeaHills/>
  </main>
}

view TeaHills() {
  <svg class="hills" viewBox="0 0 1200 260" preserveAspectRatio="xMidYMax slice" aria-hidden="true">
    <circle class="sun" cx="430" cy="70" r="46"/>
    <path class="far" d="M0 120Q180 30 400 100T800 80T1200 70V260H0Z"/>
    <g class="middle">
      <path d="M300 260Q700 40 1200 130V260Z"/>
      for row in 1..=5 {
        <path class="bushes" d="M300 {260 + row * 22}Q700 {40 + row * 22} 1200 {130 + row * 22}"/>
      }
    </g>
    <g class="near">
      <path d="M0 140Q380 90 860 260H0Z"/>
      for row in 1..=4 {
        <path class="bushes" d="M0 {140 + row * 27}Q380 {90 + row * 27} 860 {260 + row * 27}"/>
      }
    </g>
  </svg>
}
