// Proves that a resident's requests don't read a neighbor's rows. Nothing calls this code. What a
// run copies from those rows into the resident's own bill is in `Sheet.is_working`.
import error
import time { YearMonth }
import server/private_rows { Private }
import ./access { Viewer }
import ./apartment { Apartment }
import ./bill { Adjustment, Bill }
import ./pages { FirstPage }
import ./payment { Posting }
import ./state { State }

// The lookups behind an apartment's details and payments, and behind a bill as JSON or as text.
pub type Lookup = details(id: Text) | bill(id: Text, month: YearMonth) | postings(id: Text)

type Outcome = details(Apartment) | bill(Bill?) | postings(List<Posting>) | refused(error.Error)

fn outcome(state: State, viewer: Viewer, lookup: Lookup) -> Outcome {
  {
    match lookup {
      :details(id) => Outcome.details(access.apartment(state, viewer, id))
      :bill(id, month) => Outcome.bill(access.bill(state, viewer, id, month))
      :postings(id) => Outcome.postings(access.postings(state, viewer, id))
    }
  } catch refusal {
    :refused(refusal)
  }
}

// Whatever a neighbor's details, bill and payment are changed to, even from there being no such
// apartment, each lookup gives the same answer or the same refusal.
pub fn neighbor_changes_no_answer(
  edit state: State,
  viewer: Viewer,
  lookup: Lookup,
  neighbor: Text,
  details: Apartment,
  month: YearMonth,
  first_page: FirstPage,
  position: Int,
  later_page: List<Adjustment>,
  posting: Posting,
) -> ProofOnly<Bool> fails nothing {
  claim result

  spec is_outsider = viewer.is_outsider(state, neighbor)
  spec was = state
  before = outcome(state, viewer, lookup)
  state.apartments.put(neighbor, Private(neighbor, details))
  state.bills.put((neighbor, month), Private(neighbor, first_page))
  state.later_pages.put((neighbor, month, position), Private(neighbor, later_page))
  state.postings.put((neighbor, position), Private(neighbor, posting))
  after = outcome(state, viewer, lookup)

  // Another apartment's bill is joined from the same pages as before.
  proof {
    if lookup is :bill(id, billed) and id != neighbor {
      prove every count: Int {
        identical(
          pages.joined(was.later_pages, id, billed, count),
          pages.joined(state.later_pages, id, billed, count),
        )
      } by {
        pages.joins_alike(was.later_pages, state.later_pages, id, billed, count)
      }
    }
  }

  proof_only(not is_outsider or identical(before, after))
}
