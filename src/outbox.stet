// The shop's routes for the notices that it mails to readers.
import json { Json }
import system
import server/http { Request, Response }
import server/verbs { Verbs }
import ./access { Shop, Who }
import ./mailing
import ./notice { Notice }
import ./paging { WantedReaders }
import ./state { database }

pub fn add_routes(edit router: http.Router<Who>) {
  // A page may have over 400,000 updates, which take seconds and hundreds of megabytes.
  router.with(http.Options { cpu: 10s, memory: system.no_limit }, group => {
    group.read("GET /outbox", list)
  })

  router.write("POST /outbox/sent", confirm)
}

data Outbox is Json { notices: List<Notice> }

fn list(_: Shop, request: Request, wanted: WantedReaders) -> Outbox {
  database.read(request, state => {
    Outbox { notices: mailing.notices(state, wanted.after, wanted.limit) }
  })
}

type Version = Int where it >= 0, "can't be negative"

data Sent is Json { reader: Text, version: Version }

fn confirm(shop: Shop, request: Request, sent: Sent) -> Response {
  database.write(request, shop.caller, (state, _) => {
    mailing.confirm(edit state, sent.reader, sent.version)
    http.json_of(200, sent)
  })
}
