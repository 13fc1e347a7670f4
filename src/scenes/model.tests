// The server beside a model that stores every copy in full.
import server/scenarios { power_loss, start }
import ../plain
import ./steps { Begun, begun_by, data, manage, pack_count, set_details, with_server }

with scenarios

type Buyer = ann | bob
type Bundle = aurora | aurora_pro  // One name begins with the other, so their keys are neighbors.
type License = mit | gpl | custom  // The first two are equally long.

type Action =
  | publish(Bundle)
  | set_details(Buyer, Bundle, License)
  | begin(Buyer, Bundle)
  | cancel(which: u8)
  | revoke(Buyer, Bundle)
  | withdraw(Bundle, which: u8)
  | prune(Bundle)
  | restart

type Actions = List<Action> where it.size <= 20

type StoredCopy {
  buyer: Buyer,
  bundle: Bundle,
  number: Int,
  bytes: List<u8>,
  has_ended: Bool = false,
}

type Model {
  last_numbers: Map<Bundle, Int> = Map(),
  editions: List<(Bundle, Int)> = [],
  licenses: Map<(Buyer, Bundle), License> = Map(),
  latest_ids: Map<(Buyer, Bundle), Text> = Map(),
  copies: Map<Text, StoredCopy> = Map(),
}

fn Model.latest_number(self, bundle: Bundle) -> Int? {
  @editions.filter(edition => edition.0 == bundle).map(edition => edition.1).max()
}

// Ends the downloads that are chosen, and returns how many hadn't ended already.
fn Model.end(edit self, is_chosen: fn(Text, StoredCopy) -> Bool) -> Int {
  ids = @copies.filter_map((id, stored) => if not stored.has_ended and is_chosen(id, stored) {
    some(copy id)
  } else {
    none
  })

  for id in ids { @copies[id].has_ended = true }
  ids.size
}

// Has the server take the action too, and checks its reply.
fn Model.act(edit self, action: Action) {
  match action {
    :publish(bundle) => {
      number = (@last_numbers.get(bundle) else 0) + 1
      @last_numbers[bundle] = number
      @editions.push((bundle, number))
      parts = "{data("{bundle} {number} for ")}INSERT license\n"
      expect manage("PUBLISH {bundle}\nFILE a\n{parts}END\n") == "OK {number}"
    }
    :set_details(buyer, bundle, license) => {
      @licenses[(buyer, bundle)] = license
      expect set_details(buyer.name, bundle.name, license.name) == "OK"
    }
    :begin(buyer, bundle) => @begin(buyer, bundle)
    :cancel(which) => {
      id = @copies.keys()[Int(which) % @copies.size]
      count = @end((other, _) => other == id)
      expect manage("CANCEL {id}\n") == if count == 1 { "OK" } else { "ERR missing" }
    }
    :revoke(buyer, bundle) => {
      was_bought = @licenses.swap_remove((buyer, bundle)) is not none
      count = @end((_, stored) => stored.buyer == buyer and stored.bundle == bundle)
      expect manage("REVOKE {buyer} {bundle}\n") == count_or_missing(was_bought, count)
    }
    :withdraw(bundle, which) => {
      number = Int(which) % ((@last_numbers.get(bundle) else 0) + 2)
      was_there = @editions.has((bundle, number))
      @editions.retain(edition => edition != (bundle, number))
      count = @end((_, stored) => stored.bundle == bundle and stored.number == number)
      expect manage("WITHDRAW {bundle} {number}\n") == count_or_missing(was_there, count)
    }
    :prune(bundle) => @prune(bundle)
    :restart => {
      power_loss()
      start([])
    }
  }

  expect pack_count() == @editions.size
}

fn count_or_missing(was_there: Bool, count: Int) -> Text {
  if was_there { "OK {count}" } else { "ERR missing" }
}

fn Model.prune(edit self, bundle: Bundle) {
  latest = @latest_number(bundle)
  unused = @editions.filter(edition => {
    edition.0 == bundle
      and edition.1 != latest
      and not @copies.any(
        (_, stored) => not stored.has_ended and (stored.bundle, stored.number) == edition
      )
  })

  @editions.retain(edition => not unused.has(edition))
  expect manage("PRUNE {bundle}\n") == count_or_missing(latest is not none, unused.size)
}

fn Model.begin(edit self, buyer: Buyer, bundle: Bundle) {
  reply = manage("BEGIN {buyer} {bundle}\n")
  (some(number), some(license)) = (@latest_number(bundle), @licenses.get((buyer, bundle))) else {
    expect reply == "ERR missing"
    return
  }

  expected = plain.zip_of([("a", concat(["{bundle} {number} for {license}"]))])
  id = begun_by(reply, expected).id
  if @latest_ids.get((buyer, bundle)) is some(latest)
      and not @copies[latest].has_ended
      and @copies[latest].bytes == expected {
    expect id == latest
  } else {
    expect not @copies.has(id)
  }

  @latest_ids[(buyer, bundle)] = id
  @copies[id] = StoredCopy { buyer, bundle, number, bytes: expected }
}

fn Model.begin_all(edit self) {
  for buyer in Buyer.all {
    for bundle in Bundle.all { @begin(buyer, bundle) }
  }
}

test "buyers of several bundles each get their own copy, until it's ended" (
  actions: Actions,
  cut: u8,
) {
  with_server(() => {
    // Few random lists would get as far as a download, so two have begun already.
    var model = Model {}
    model.act(:publish(:aurora))
    model.act(:set_details(:ann, :aurora, :mit))
    model.act(:set_details(:bob, :aurora, :gpl))
    model.act(:set_details(:ann, :aurora_pro, :custom))
    model.begin_all()
    for action in actions { model.act(action) }
    model.begin_all()

    for id, stored in model.copies {
      begun = Begun { id, bytes: stored.bytes }
      if stored.has_ended {
        begun.check_ended()
        continue
      }

      at = Int(cut) % begun.bytes.size
      begun.check_stat("buyer")
      begun.check_range("buyer", at, begun.bytes.size)
      begun.check_range("buyer", 0, at)
    }
  })
}
