// Tours, and who is on their crews.
import json { Json }
import sql { Row }
import server/db { Tx }
import server/http { Created, SignedIn }
import server/row
import server/row_ids { Id }
import server/verbs { Verbs }
import ./access { Tours }
import ./terms { Name }

pub fn add_routes(edit router: http.Router<Text>) { router.change("POST /tours", add_tour) }

data NewTour is Json { name: Name }
data Tour is Json, Row { id: Id<Tours>, name: Text }

fn add_tour(caller: SignedIn<Text>, edit tx: Tx, new: NewTour) -> Created<Tour> {
  tours = access.start_tour(edit tx, caller)
  Created(
    row.required(tx.execute_one<Tour>("insert into {tours} (name) values ({new.name}) returning *"))
  )
}
