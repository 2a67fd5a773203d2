// The races on this server.
import server/backend { Staff, Tx }
import ./rows { Race }
import ./state { State }

pub type RaceDetails = rows.RaceDetails
pub type Unit = rows.Unit

pub data ListedRace { key id: Text, details: RaceDetails, is_final: Bool }

// The race that starts last comes first.
export query list(db: State) -> List<ListedRace> by anyone {
  listed = db.races.all().map(row => {
    race = row.value()
    ListedRace { id: row.key(), details: race.details, is_final: race.is_final }
  })

  listed.sorted_by(race => race.details.starts).reversed()
}

export mutation create(_: Staff, edit db: State, edit tx: Tx, details: RaceDetails) -> Text {
  id = tx.new_id()
  db.races.insert(id, Race { details })
  id
}
