// Small pieces that several screens show.
import locale
import time
import extra/data_table { FilterOption }
import ../../share/catalog { Entry }
import ../../share/records { Cedis }
import ../../src/rates { Rate }
import ../../src/renames { Renaming }
import ./visit

pub fn cedis(amount: Cedis) -> Text { "GH₵{locale.number(amount, decimals: 2)}" }

// Leaves out the year if it's this one.
pub fn short_day(day: time.Date) -> Text {
  locale.date(day, if day.year == visit.today.year { :month_and_day } else { :medium })
}

pub fn filter_options(entries: [Entry]) -> List<FilterOption> {
  entries.map(entry => FilterOption { value: entry.id, label: entry.name })
}

// Says what kind of chain is behind a price per kilogram.
pub view SourceBadge(rate: Rate?) {
  match rate?.is_borrowed {
    some(false) => <span class="badge success">"Local"</span>
    some(true) => <span class="badge warning">"Borrowed"</span>
    none => <span class="badge danger">"Missing"</span>
  }
}

pub view Renames(renames: [Renaming]) {
  for i, it in renames key i {
    <small class="rename">
      "{it.supervisor} renamed {it.from} to {it.to} on {locale.date(it.day)}"
    </small>
  }
}
