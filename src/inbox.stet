// The routes that take in orders and messages.
import json { Json }
import system
import server/http { Request, Response }
import server/verbs { Verbs }
import ./access { Sender, Shop, Who }
import ./intake { Receipt }
import ./message { Message }
import ./order { Lines }
import ./state { database }
import ./terms { Id }

pub fn add_routes(edit router: http.Router<Who>) {
  // One message about the fullest parcel may make 400,000 updates, which take seconds and most of a
  // gigabyte. The limits in intake.stet bound that, and nothing within them may be refused for its
  // size, even on a slow machine.
  router.with(http.Options { cpu: 60s, memory: system.no_limit }, group => {
    group.write("POST /orders", place)

    // allow(mass-assignment): a message is stored as it was sent, and who sent it is kept apart.
    group.write("POST /messages", post)
  })
}

data NewOrder is Json { id: Id, items: Lines }

fn place(shop: Shop, request: Request, new: NewOrder) -> Response {
  database.write(request, shop.caller, (state, tx) => {
    reply(intake.place(edit state, tx, new.id, new.items), new.id)
  })
}

fn post(sender: Sender, request: Request, message: Message) -> Response {
  sender.permit(message)
  database.write(request, sender.caller, (state, tx) => {
    reply(intake.accept(edit state, tx, message), message.id)
  })
}

data Saved is Json { id: Id }

fn reply(receipt: Receipt, id: Id) -> Response {
  http.json_of(if receipt is :new { 201 } else { 200 }, Saved { id })
}
