// The Complaints screen, or "the register": every complaint, to search and filter.
import extra/data_table { Query, ServerPage }
import server/backend { User }
import ./access
import ./complaint { Stage }
import ./complaint_search { Search }
import ./state { State }
import ./summaries { Summary, summary }

// The newest come first, unless the query sorts by "number".
export query list(user: User, db: State, query: Query) -> ServerPage<Summary> {
  claim succeeds == access.may_read(db, user)
  claim if succeeds {
    every row in result.rows { row.is_true_of(db) }
  }

  viewer = access.viewer(db, user)
  chosen = query.filter_values("stage")
  stages = Stage.all.filter(stage => chosen.is_empty() or chosen.has(stage.name))
  var numbers = stages.flat_map(stage => access.numbers_at(db, viewer, stage)).sorted()
  if not query.search.is_blank() {
    search = Search(query.search)
    numbers.retain(number => search.finds(number, db.complaint(number)))
  }

  if query.order("-number").is_descending { numbers.reverse() }
  page = query.page_of(numbers)
  ServerPage { rows: page.rows.map(it => summary(db, it)), total: page.total, query: page.query }
}
