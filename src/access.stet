// Who is calling, and which routes they may use. A handler takes one of the checks below as its
// first parameter, and never tests a role itself.
import codec
import error
import keys { Keys }
import settings
import server/auth
import server/http { SignedIn }
import server/verbs { NoDatabase }
import ./holder { Gift, Holder }
import ./message { Message }
import ./parcel { Parcel }
import ./state { database, shop_id }
import ./terms { Id }

pub type Who = shop | holder(Holder)

fn Who.id(self) -> Text {
  match self {
    :shop => shop_id
    :holder(holder) => holder.id()
  }
}

// Reads the shop's own key from the settings.
pub fn shop_key() -> keys.Key {
  key = Keys.get("SHOP_KEY") else fail settings.invalid("SHOP_KEY", "is required")
  if not keys.has_min_size(key, 16) { fail settings.invalid("SHOP_KEY", "needs 16 bytes or more") }
  key
}

pub fn sign_in(request: http.SignInRequest, shop: keys.Key) -> auth.SignIn<Who> {
  proof = auth.verify_key("shop", request.bearer(), shop) catch e { return auth.key_unavailable(e) }
  if proof is not none {
    return auth.by_proof_lookup_with_id(proof, _ => :found(Who.shop, 0), who => who.id())
  }

  auth.by_hash_with_id(request.bearer(), hash => look_up(hash), who => who.id())
}

fn look_up(hash: [u8; 32]) -> auth.LookupResult<Who> {
  holder = database.state().key_holder(codec.hex(hash)) else return :unknown
  :found(:holder(holder), 0)
}

fn wrong_role() -> error.Error {
  error.forbidden("this key isn't for that", code: "wrong_role")
}

pub check Shop { pub caller: SignedIn<Who> }

pub Shop is verbs.Caller<Who> {
  checks = ["shop"]
  fn admit(take by: SignedIn<Who>, _: (), edit _tx: NoDatabase) -> Shop {
    if by.id is not :shop { fail wrong_role() }
    Shop { caller: by }
  }
}

// Someone who posts messages.
pub check Sender { pub caller: SignedIn<Who> }

pub Sender is verbs.Caller<Who> {
  checks = ["sender"]
  fn admit(take by: SignedIn<Who>, _: (), edit _tx: NoDatabase) -> Sender {
    if by.id is not :shop | :holder(:warehouse(_) | :carrier(_)) { fail wrong_role() }
    Sender { caller: by }
  }
}

pub fn Sender.permit(self, message: Message) {
  if not may_post(@caller.id, message) { fail wrong_role() }
}

fn may_post(who: Who, message: Message) -> Bool {
  // A carrier can only report on its own parcels, and nobody else can say that one has arrived.
  claim if result and who is :holder(:carrier(carrier)) {
    message.event.value.shares().is_empty()
      and message.report() is some((parcel, _))
      and parcel.carrier == carrier.name
  }

  claim if result
      and message.report() is some((_, progress))
      and progress.delivered_at is not none {
    who is :holder(:carrier(_))
  }

  // Readers can't post at all, and a carrier is never refused news of its own parcel.
  claim if who is :holder(:agent(_) | :buyer(_) | :recipient(_)) { not result }
  claim if who is :holder(:carrier(carrier))
      and message.event.value.shares().is_empty()
      and message.report() is some((parcel, _))
      and parcel.carrier == carrier.name {
    result
  }

  claim if message.event.value is :canceled(_) { result == (who is :shop) }

  match message.event.value {
    :packed(_) | :repacked(_) | :unpacked(_) | :lost(_) | :backordered(_) =>
      who is :holder(:warehouse(_))
    :scanned(it) => who.carries(it.parcel)
    :delayed(it) => who.carries(it.parcel) or who is :holder(:warehouse(_))
    :delivered(it) => who.carries(it.parcel)
    :canceled(_) => who is :shop
  }
}

fn Who.carries(self, parcel: Parcel) -> Bool {
  self is :holder(:carrier(carrier)) and carrier.name == parcel.carrier
}

pub check Agent {}

pub Agent is verbs.Caller<Who> {
  checks = ["agent"]
  fn admit(take by: SignedIn<Who>, _: (), edit _tx: NoDatabase) -> Agent {
    if by.id is not :holder(:agent(_)) { fail wrong_role() }
    Agent {}
  }
}

// The order comes from the key and never from the request, so there's no other order to ask for.
pub check Buyer { pub order: Id }

pub Buyer is verbs.Caller<Who> {
  checks = ["buyer"]
  fn admit(take by: SignedIn<Who>, _: (), edit _tx: NoDatabase) -> Buyer {
    :holder(:buyer(it)) = by.id else fail wrong_role()
    Buyer { order: it.order }
  }
}

pub check Recipient { pub gift: Gift }

pub Recipient is verbs.Caller<Who> {
  checks = ["recipient"]
  fn admit(take by: SignedIn<Who>, _: (), edit _tx: NoDatabase) -> Recipient {
    :holder(:recipient(gift)) = by.id else fail wrong_role()
    Recipient { gift }
  }
}
