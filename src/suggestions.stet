// Steers guests toward finishing the sets that others have begun.
import json { Json }
import server/db { Tx }
import server/http
import server/verbs { Verbs }
import ./access { Member }
import ./store
import ./units { Cents }
import ./views { ItemView, WishView }

pub fn add_routes(edit router: http.Router<Text>) {
  router.query("GET /registries/:registry/suggestions", list_suggestions)
}

// In the order that they're suggested.
type Progress = set_begun | fund_begun | not_begun

// One alternative of a wish, with the items that a guest can still give. `pieces_left` is for the
// whole alternative, whatever the guest's budget.
data Suggestion {
  wish_id: Int,
  title: Text,
  progress: Progress,
  pieces_left: Int,
  items: List<ItemView>,
}

data Budget is http.Query { max_cents: Cents? = none }
data Suggestions is Json { items: List<Suggestion> }

fn list_suggestions(member: Member, edit tx: Tx, budget: Budget) -> Suggestions {
  all = store.load_all(edit tx, member.registry).map((id, wish) => views.wish_view(id, wish))
  Suggestions { items: ranked(all.flat_map(wish => suggest(wish, budget))) }
}

fn suggest(wish: WishView, budget: Budget) -> List<Suggestion> {
  wish.alternatives.filter_map(alternative => {
    items = alternative.items.filter(item => item.still_wanted > 0 and budget.allows(item))
    if items.is_empty() { return none }
    Suggestion {
      wish_id: wish.id.value,
      title: wish.title,
      progress: progress_of(alternative.items),
      pieces_left: alternative.items.sum(item => item.still_wanted),
      items,
    }
  })
}

// Any budget can go toward a group gift.
fn Budget.allows(self, item: ItemView) -> Bool {
  most = @max_cents else return true
  item.is_group_gift or item.price_cents <= most
}

// This is only asked while a piece is left, so one that's taken means a set of at least two.
fn progress_of(items: [ItemView]) -> Progress {
  if items.any(item => item.reserved + item.bought > 0) { return :set_begun }
  if items.any(item => item.pledged_cents is some(cents) and cents > 0) { return :fund_begun }
  :not_begun
}

// Begun sets come first, with the nearest to complete at the top. Ties keep the list's order.
fn ranked(suggestions: [Suggestion]) -> List<Suggestion> {
  suggestions.sorted_by(one => {
    (Int(one.progress), if one.progress is :set_begun { one.pieces_left } else { 0 })
  })
}
