// A list for the next visit to each market, of what has been priced and not weighed.
import locale
import ../../src/account
import ../../src/gaps
import ./gap_advice { GapAdvice }
import ./layout { Measuring }

view MissingScreen() at "/measurements/missing" in Measuring {
  live me = await Server.account.me()
  live needs = await Server.gaps.list()

  <title>"Missing weights"</title>
  if @needs.is_empty() {
    <p class="empty">"Nothing is missing. Every price has a weight."</p>
  }
  for need in @needs {
    <div class="card need" tabindex="-1">
      <GapAdvice gap={need.gap} me={@me}/>
      <div class="held-up">
        <span class="badge danger">"Holds up {need.price_count.with_noun("price", "prices")}"</span>
        if need.first_day == need.last_day {
          <small>"On {locale.date(need.last_day)}"</small>
        } else {
          <small>"From {locale.date(need.first_day)} to {locale.date(need.last_day)}"</small>
          <small>"The advice is for the last"</small>
        }
      </div>
    </div>
  }
}
