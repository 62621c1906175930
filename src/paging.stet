// Updates and the trail are numbered, so a caller pages or polls by the last number that it saw.
import server/http

type PageSize = Int where 1 <= it <= 200

pub data Wanted is http.Query { after: Size = 0, limit: PageSize = 100 }

// The outbox goes by the last reader instead.
pub data WantedReaders is http.Query { after: Text = "", limit: PageSize = 100 }
