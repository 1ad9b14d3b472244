// Small pieces that several screens show.
import locale
import time
import extra/data_table { FilterOption, Query }
import ../../share/catalog { Entry }
import ../../share/marks { Mark }
import ../../share/records { Cedis }
import ../../src/renames { Renaming }
import ./visit

pub fn cedis(amount: Cedis) -> Text { "GH₵{locale.number(amount, decimals: 2)}" }

// Leaves out the year if it's this one.
pub fn short_day(day: time.Date) -> Text {
  locale.date(day, if day.year == visit.today.year { :month_and_day } else { :medium })
}

pub fn filter_options(entries: [Entry]) -> List<FilterOption> {
  entries.map(entry => FilterOption { value: entry.id, label: entry.name })
}

// What a table's address asks for.
pub fn query_of(search: Str, filter: Str, sort: Str, page: Int, page_size: Int) -> Query {
  Query { search, filter, sort, page, page_size }
}

table tone_of(mark: Mark) -> Literal {
  :local                    => "success"
  :borrowed                 => "warning"
  :check_weight or :missing => "danger"
}

pub view MarkBadge(mark: Mark) { <span class="badge {tone_of(mark)}">{mark.label}</span> }

pub view Renames(renames: [Renaming]) {
  for i, it in renames key i {
    <small class="rename">
      "{it.supervisor} renamed {it.from} to {it.to} on {locale.date(it.day)}"
    </small>
  }
}
