// What a visitor sees, and the rules in brief.
import ./sign_in { SignInForm }
import ./tomato { Ripeness, Tomato }

pub view Welcome() {
  <main class="welcome">
    <div class="pitch glasshouse">
      <div class="trio"><Tomato ripeness={:given_up}/><Tomato/><Tomato ripeness={:unpicked}/></div>
      <h1>"Three Weighings"</h1>
      <p>
        "Grow the season's heaviest tomato. You get three trips to the scale, and each one wipes out the last."
      </p>
    </div>
    <div class="door">
      <SignInForm/>
      <HowItWorks/>
    </div>
  </main>
}

pub view HowItWorks() {
  <ol class="steps" aria-label="How it works">
    <Step ripeness={:unpicked} title="Declare before you pick">
      "That gives up your standing weight, and can't be withdrawn. You get three attempts a season."
    </Step>
    <Step ripeness={:green} title="Take it to a steward">
      "Any steward but you can weigh it. If nobody has by closing, it counts as zero."
    </Step>
    <Step ripeness={:ripe} title="Stick, or risk another">
      "Your latest attempt counts, even when it's lighter. The heaviest at closing wins, once protests are settled. To protest a weight, press its grower's name within a day."
    </Step>
  </ol>
}

view Step(ripeness: Ripeness, title: Str, children: view()) {
  <li>
    <Tomato ripeness={ripeness}/>
    <div><strong>{title}</strong><p class="muted">children()</p></div>
  </li>
}
