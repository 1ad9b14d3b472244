// Shows how a price comes to a price per kilogram, with every measurement behind it.
import server/backend { Now, User }
import ../share/records { Quote }
import ./access
import ./account
import ./arithmetic
import ./conversion { Step }
import ./gaps { Backlog, Gap }
import ./measurements { Approved }
import ./pools { Pool, number_of }
import ./rates { Rate }
import ./state { State }
import ./wording { Names }

// One step of a chain. `finding` is the average of its measurements. If they're seasonal,
// `days_after` is how long after the price they were made, or is negative if it was before.
pub data Link { finding: Text, lender: Text?, days_after: Int?, measurements: List<Approved> }

// `weight` is what the quoted measure comes to, as in "100 kg".
pub data Chain { links: List<Link>, weight: Text }

pub type Basis = chain(Chain) | missing(Gap)

pub data Working {
  quote: Quote,
  names: Names,
  collector: Text,
  rate: Rate?,
  basis: Basis,
  may_correct: Bool,
  may_delete: Bool,
}

export query of_price(user: User, db: State, now: Now, id: Text) -> Working {
  claim if db.prices.row(id) is some(price)
      and conversion.chain_for(db, price.quote.subject, price.quote.day) is not none {
    succeeds
  }

  claim if succeeds { db.prices.row(id)?.quote == result.quote }
  claim if succeeds { result.rate == rates.rate_of(db, result.quote) }
  claim if succeeds {
    match (result.basis, conversion.chain_for(db, result.quote.subject, result.quote.day)) {
      (:chain(shown), some(steps)) => shows_evidence(shown.links, steps)
      (:missing(gap), none) => gap.subject == result.quote.subject
      else => false
    }
  }

  saved = access.price(db, user, id, :read)
  Quote { subject, day, .. } = saved.quote
  Working {
    quote: saved.quote,
    names: wording.names(db, subject),
    collector: account.name_of(db, saved.collector_id),
    rate: rates.rate_of(db, saved.quote),
    basis: match conversion.chain_for(db, subject, day) {
      some(steps) => :chain(describe_chain(db, steps, saved.quote))
      none =>
        :missing(gaps.describe(db, Pool(db, subject.crop_id), Backlog(db, user), subject, day, now))
    },
    may_correct: access.price_refusal(user, saved, :correct) is none,
    may_delete: access.price_refusal(user, saved, :delete) is none,
  }
}

// Whether the links list just the measurements behind the steps.
spec fn shows_evidence(links: [Link], steps: [Step]) -> Bool {
  links.size == steps.size and every i in 0..steps.size { lists_evidence(links[i], steps[i]) }
}

spec fn lists_evidence(link: Link, step: Step) -> Bool {
  link.measurements.size == step.batch.evidence.size
    and (link.lender is none) == (step.hop.lender_id is none)
    and every i in 0..step.batch.evidence.size {
      link.measurements[i].id == step.batch.evidence[i].0
    }
}

fn describe_chain(db: State, steps: [Step], quote: Quote) -> Chain {
  Chain {
    links: steps.map(step => describe_link(db, step, quote)),
    weight: wording.quantity(db, arithmetic.kilograms(steps), :kilogram),
  }
}

fn describe_link(db: State, step: Step, quote: Quote) -> Link {
  claim lists_evidence(result, step)

  (_, first) = step.batch.evidence[0]
  is_seasonal = pools.has_season(db, first.observation)
  Link {
    finding: wording.figure(db, step.batch.figure),
    lender: step.hop.lender_id.map(id => wording.name_of(db, id)),
    days_after: if is_seasonal { step.batch.last_day_number - number_of(quote.day) } else { none },
    measurements: step.batch.evidence.map(((id, saved)) => measurements.describe(db, id, saved)),
  }
}
