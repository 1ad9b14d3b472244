// Small pieces that several screens show.
import locale
import ../../share/records { Cedis }

pub fn cedis(amount: Cedis) -> Text { "GH₵{locale.number(amount, decimals: 2)}" }

pub view SourceBadge(is_borrowed: Bool) {
  if is_borrowed {
    <span class="badge warning">"Borrowed"</span>
  } else {
    <span class="badge success">"Local"</span>
  }
}
