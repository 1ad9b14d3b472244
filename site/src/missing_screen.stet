// A list for the next visit to each market, of what has been priced and not weighed.
import ../../src/account
import ../../src/gaps
import ./gap_advice { GapAdvice }
import ./layout { Measuring }

view MissingScreen() at "/measurements/missing" in Measuring {
  live me = await Server.account.me()
  live needs = await Server.gaps.list()

  <title>"Missing weights"</title>
  if @needs.is_empty() {
    <p class="empty">"Nothing is missing. Every price has a weight."</p>
  }
  for need in @needs {
    <div class="card need" tabindex="-1">
      <GapAdvice gap={need.gap} me={@me}/>
      <span class="badge danger">"Holds up {need.price_count.with_noun("price", "prices")}"</span>
    </div>
  }
}
