// Those whom the shop can give a key to.
import json { Json }
import ./terms { Id }

pub data Named { name: Id }
pub data OfOrder { order: Id }

// The items in one order that are for one person.
pub data Gift { order: Id, gift_for: Id }

pub type Holder =
  | warehouse(Named)
  | carrier(Named)
  | agent(Named)
  | buyer(OfOrder)
  | recipient(Gift)

pub Holder is Json { tag = :member("role") }

// No two holders share this, since an Id has no colon.
pub fn Holder.id(self) -> Text {
  match self {
    :warehouse(it) => "warehouse:{it.name}"
    :carrier(it) => "carrier:{it.name}"
    :agent(it) => "agent:{it.name}"
    :buyer(it) => "buyer:{it.order}"
    :recipient(it) => "recipient:{it.order}:{it.gift_for}"
  }
}
