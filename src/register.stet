// The register, which is all that neighbors see of each other's glazes.
import server/backend { User }
import ../share/standing { Standing }
import ./access
import ./state { State }

// `id` is none unless the user may open the glaze.
pub data Listing { key name: Text, standing: Standing, is_mine: Bool, id: Text? }

export query list(user: User, db: State) -> List<Listing> {
  db.glazes.all().to_list().map(((id, glaze)) => Listing {
    name: glaze.name,
    standing: access.public_standing(db, id),
    is_mine: access.is_own(user, glaze.potter_id),
    id: if access.may_read(user, glaze.potter_id) { id } else { none },
  })
}
