// What a visitor sees first: the idea in one picture, and the form to sign in.
import ./sign_in { SignInForm }

pub view Welcome() {
  <div class="welcome">
    <div class="stack">
      <h1>"First across the line isn't always first."</h1>
      <p>
        "At a cutoff, the waiting runners are sent off before their teammates arrive. We add up each runner's own time, so you see the true order. "
        <a href="#races">"Follow a race"</a>
        ", with no account needed."
      </p>
      <Example/>
    </div>
    <SignInForm/>
  </div>
}

// This borrows the look of a team's timeline.
view Example() {
  <figure class="timeline">
    <span class="who">"Leg 1"</span>
    <div class="lane">
      <span class="run" style.left="0%" style.width="62%"></span>
      <span class="overlap" style.left="48%" style.width="14%"></span>
    </div>
    <span class="who">"Leg 2"</span>
    <div class="lane"><span class="run" style.left="48%" style.width="52%"></span></div>
    <figcaption>
      "Orange is a hidden deficit: both runners were out at once, so the clock at the finish misses it."
    </figcaption>
  </figure>
}
