// Tests that what a recipient reads depends on their gift's journey, and not on what it is.
import format
import json
import random
import server/scenarios { anonymous }
import server/two_worlds
import ./direct { offer, place, place_lines }
import ./drafts { canceled, delayed, delivered, jan, noted, packed, repacked, scanned }
import ./item { Line }
import ./mailing
import ./message { Message, Share }
import ./notice { Notice }
import ./samples { Few }
import ./scenes {
  OrderLine, gift_line, line, partners, post_order, recipient_of, say, shop, story, with_server,
  worker,
}
import ./terms { Cents, Words }
import ./world { Step, World, gifts, lines_of }

// In a second world, each unit of the gift is a bundle of other things, and nothing else is
// ordered.
data Part { units: Few, name: Words, cents: Cents }
type Bundle = List<Part> where 1 <= it.size <= 3

fn bundled_lines(bundle: Bundle, theirs: Gift) -> List<Line> {
  lines_of(theirs.order).filter(it => it.gift_for == theirs.gift_for).flat_map(it => {
    List.filled_by(bundle.size, n => Line {
      ..it,
      item: "{n}-{it.item}",
      name: bundle[n].name,
      quantity: it.quantity * bundle[n].units,
      unit_price_cents: bundle[n].cents,
    })
  })
}

fn bundled_shares(bundle: Bundle, shares: [Share]) -> List<Share> {
  shares.flat_map(share => List.filled_by(bundle.size, n => Share {
    order: share.order,
    item: "{n}-{share.item}",
    quantity: share.quantity * bundle[n].units,
  }))
}

// Every note gives the contents away.
fn bundled_message(bundle: Bundle, message: Message) -> Message {
  var event = copy message.event.value
  note = bundle[0].name
  match edit event {
    :packed(it) => {
      it.contents = bundled_shares(bundle, it.contents)
      it.note = note
    }
    :repacked(it) => {
      it.contents = bundled_shares(bundle, it.contents)
      it.note = note
    }
    :unpacked(it) | :lost(it) => {
      it.contents = bundled_shares(bundle, it.contents)
      it.note = note
    }
    :backordered(it) => {
      it.item = "0-{it.item}"
      it.note = note
    }
    :scanned(it) => it.note = note
    :delayed(it) => it.note = note
    :delivered(it) => it.note = note
    :canceled(share) => share = bundled_shares(bundle, [share])[0]
  }

  Message { ..message, event: format.Flat(event) }
}

fn notice_for(state: State, theirs: Gift) -> Notice? {
  reader = "recipient:{theirs.order}:{theirs.gift_for}"
  mailing.notices(state, "", 200).first_where(notice => notice.reader == reader)
}

fn mail(edit state: State, theirs: Gift) {
  notice = notice_for(state, theirs) else return
  mailing.confirm(edit state, notice.reader, notice.version)
}

fn bodies(state: State, theirs: Gift) -> Text {
  (view, updates) = replies(state, theirs, Wanted { limit: 200 })
  json.encode(view) + json.encode(updates) + json.encode(notice_for(state, theirs))
}

test "any journey reads the same, whatever the gift holds or costs and whatever else was ordered" (
  steps: List<Step>,
  bundle: Bundle,
  seed: u64,
  is_shuffled: Bool,
) {
  // A backorder or a cancellation is of one item, so it would split up a bundle of several.
  var world = World {}, rng = random.new(seed)
  for step in steps {
    if bundle.size == 1 or step is not :backorder(_, _) | :cancel(_) { world.act(step) }
  }

  if is_shuffled { rng.shuffle(edit world.messages) }
  early = if is_shuffled { rng.below(world.messages.size + 1) } else { 0 }
  for theirs in gifts {
    var first = State {}, second = State {}
    for message in world.messages[..early] {
      offer(edit first, message)
      offer(edit second, bundled_message(bundle, message))
    }

    for order in ["1", "2"] { place(edit first, order) }
    place_lines(edit second, theirs.order, bundled_lines(bundle, theirs))
    expect bodies(first, theirs) == bodies(second, theirs)
    for message in world.messages[early..] {
      offer(edit first, message)
      offer(edit second, bundled_message(bundle, message))
      expect bodies(first, theirs) == bodies(second, theirs)
      if rng.below(3) == 0 {
        mail(edit first, theirs)
        mail(edit second, theirs)
      }
    }
  }
}

test "no request to any route tells a recipient whether it's mugs or rings" with scenarios {
  two_worlds.run(with_server, worlds => {
    sam = worker("agent", "sam")
    world = partners()
    _ = worlds.secretly_either(
      owner: sam,
      outsiders: [anonymous()],
      () => post_order("1001", [gift_line("mug", 9, "bo"), line("hat", 1)]),
      () => post_order("1001", [
        OrderLine { ..gift_line("ring", 3, "bo"), unit_price_cents: 99_000 },
      ]),
    )

    bo = recipient_of("1001", "bo")
    for at, (sender, of_mugs, of_rings) in [
      (
        copy world.depot,
        packed("A", [("1001", "mug", 5), ("1001", "hat", 1)]),
        packed("A", [("1001", "ring", 2)]),
      ),
      (copy world.swift, noted(scanned("A"), "It rattles"), scanned("A")),
      (
        copy world.depot,
        repacked("A", "B", [("1001", "mug", 4)]),
        repacked("A", "B", [("1001", "ring", 1)]),
      ),
      (shop(), canceled("1001", "mug", 4), canceled("1001", "ring", 1)),
    ] {
      reply = worlds.secretly_either(
        owner: sam,
        outsiders: [bo],
        () => say(sender, "x{at}", jan(3, at), of_mugs),
        () => say(sender, "x{at}", jan(3, at), of_rings),
      )

      expect reply.status() == 201
    }

    world.tell(jan(3, 4), delayed("B", 12))
    world.tell(jan(3, 5), delivered("A"))
    expect story(bo, "/gift/updates").size == 3
  })
}
