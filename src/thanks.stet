// The couple's thank-you list.
import json { Json }
import unicode
import server/db { Tx }
import server/http
import server/verbs { Verbs }
import ./access { Couple }
import ./credits { Received, Share }
import ./parcels { Parcel }
import ./registries
import ./reports

pub fn add_routes(edit router: http.Router<Text>) {
  router.query("GET /registries/:registry/thank-you-list", list_thanks)
}

// Something to say thank you for. `quantity` is how many pieces arrived, even if they were then
// returned, or were written off and settled. `cents` is a share of a group gift, or a pledge that
// became credit, which has no gift and no pieces.
data Thanks { gift_id: Int?, name: Text, quantity: Int, cents: Int?, note: Text? }

data Giver { giver_id: Text, giver_name: Text, gifts: List<Thanks> = [] }

data ThankYouList is Json {
  givers: List<Giver>,
  surprises: List<Thanks>,  // in the list's order, which says nothing of who gave them
  unannounced: List<Parcel>,
}

fn list_thanks(couple: Couple, edit tx: Tx) -> ThankYouList {
  registries.require_wedding_is_over(edit tx, couple)
  var by_id = Map<Text, Giver>(), surprises = List<Thanks>()
  for (share, thanks) in thanks_for(reports.list_gifts(couple, edit tx)) {
    if share.from is some(from) {
      giver = Giver { giver_id: from.giver_id, giver_name: from.giver_name }
      by_id.get_or_insert(from.giver_id, giver).gifts.push(thanks)
    } else {
      surprises.push(thanks)
    }
  }

  ThankYouList {
    givers: by_id.values().sorted_by(giver => unicode.name_key(giver.giver_name)),
    surprises,
    unannounced: tx.all<Parcel>(
      "select * from {access.parcels(couple.registry)} where unannounced > 0 order by id"
    ),
  }
}

fn thanks_for(received: Received) -> List<(Share, Thanks)> {
  var all = List<(Share, Thanks)>()
  for credited in received.gifts {
    (gift, quantity) = (credited.gift, credited.honored())
    if quantity == 0 { continue }
    for share in credited.givers {
      all.push((share, thanks_to(share, gift.id.value, gift.name, quantity)))
    }
  }

  for fund in received.closed_funds {
    for share in fund.givers {
      all.push((share, thanks_to(share, none, fund.name, quantity: 0)))
    }
  }

  all
}

fn thanks_to(share: Share, gift_id: Int?, name: Str, quantity: Int) -> Thanks {
  Thanks { gift_id, name, quantity, cents: share.cents, note: share.from?.note }
}
