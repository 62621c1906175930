// The shop's routes for the notices that it mails to readers.
import json { Json }
import server/http { Request }
import server/verbs { Verbs }
import ./access { Shop, Who }
import ./mailing
import ./notice { Notice }
import ./paging { WantedReaders }
import ./state { database }

pub fn add_routes(edit router: http.Router<Who>) { router.read("GET /outbox", list) }

data Outbox is Json { notices: List<Notice> }

fn list(_: Shop, request: Request, wanted: WantedReaders) -> Outbox {
  database.read(request, state => {
    Outbox { notices: mailing.notices(state, wanted.after, wanted.limit) }
  })
}
